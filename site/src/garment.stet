// Draws what's left of the sweater. Places are measured from where the middle of its hem was.
import gpu
import graphics { RenderPass }
import shading { Quad, Rgb, Rgba, Vec2, abs, floor, saturate, smoothstep, sqrt, srgb, vec2 }
import ./fabric
import ./layout { is_within }
import ./sweater { Sweater, collar_row, place_of, row_count, row_stitches, stitch_count }
import ./yarn { Yarn }

pub const row_height: F32 = 0.2
const yoke_rows: F32 = 12
pub const half_row = F32(row_stitches) / 2

data Cell { color: Rgb = shading.black, is_purl: Bool = false, is_worn: Bool = false }

// The yoke gathers the same number of stitches in from the chest to the neck.
pub fn half_width(row: F32) -> F32 {
  up_yoke = saturate((row - F32(collar_row)) / yoke_rows + 1)
  1.75 + 2.05 * sqrt(saturate(1 - up_yoke * up_yoke)) - smoothstep(5, 0, row) * 0.25
}

// Where the strand leaves the sweater, which is the next stitch to unravel.
pub fn loose_end(yarn: Yarn) -> Vec2 {
  claim is_within(result, 100)

  (row, column) = place_of(stitch_count - yarn.worn.size)
  middle = vec2(F32(column), F32(row)) + 0.5
  vec2((middle.x / half_row - 1) * half_width(middle.y), -middle.y * row_height)
}

// `cells` has the rows from the hem up, each from left to right.
pub type Garment { cells: gpu.Buffer<Cell>, hem: Vec2 }

pub fn Garment.new(design: Sweater, yarn: Yarn, hem: Vec2) -> Garment {
  proved require yarn.whole == design.stitches

  Garment { cells: gpu.Buffer.of(cells_of(design, yarn)), hem }
}

spec fn cell_of(stitch: Int) -> Int { place_of(stitch).0 * row_stitches + place_of(stitch).1 }

fn cells_of(design: Sweater, yarn: Yarn) -> List<Cell> {
  proved require yarn.whole == design.stitches
  claim result.size == stitch_count

  // The owner wears just the stitches that haven't unravelled, each in the design's color.
  claim every stitch in 0..stitch_count {
    result[cell_of(stitch)].is_worn == (stitch >= yarn.knitted.size + yarn.strand.size)
  }

  claim every stitch in yarn.knitted.size + yarn.strand.size..stitch_count {
    identical(result[cell_of(stitch)].color, srgb(design.stitches[stitch].color))
  }

  var cells = List.filled(stitch_count, Cell {})
  gone = stitch_count - yarn.worn.size
  for k, wool in yarn.worn {
    invariant every stitch in 0..stitch_count {
      cells[cell_of(stitch)].is_worn == (gone <= stitch < gone + k)
    }

    invariant every stitch in gone..gone + k {
      identical(cells[cell_of(stitch)].color, srgb(design.stitches[stitch].color))
    }

    (row, column) = place_of(gone + k)
    is_purl = design.is_purl(row, column)
    cells[row * row_stitches + column] = Cell { color: srgb(wool.color), is_purl, is_worn: true }
  }

  cells
}

pub fn Garment.draw(self, edit pass: RenderPass, pixel_size: F32) {
  size = vec2(8, F32(row_count) * row_height + 0.4)
  pass.draw_quads(
    gpu.Buffer.of([@hem]),
    :alpha,
    hem => Quad.rectangle(hem + vec2(0, 0.2 - size.y / 2), size, 0),
    (pixel, _) => @color_at((pixel.uv - vec2(0.5, 1)) * size + vec2(0, 0.2), pixel_size),
  )
}

fn Garment.color_at(self, place: Vec2, pixel_size: F32) -> Rgba? {
  row = -place.y / row_height
  side = place.x / half_width(row)
  at = vec2(row, (side + 1) * half_row)
  is_purl = @cell_at(at.map(floor))?.is_purl == true
  yarn_loop = if is_purl { fabric.purl_loop(at) } else { fabric.knit_loop(at) }
  cell = try @cell_at(yarn_loop.stitch)

  // Purls sit back from the knit stitches, and a crease marks off each sleeve.
  crease = smoothstep(0.25, 0, abs(abs(place.x) - 2.5)) * smoothstep(27, 20, row)
  light = 1.08 - side.powi(4) * 0.3 - crease * 0.35 - (if is_purl { 0.2 } else { 0 })
  color = yarn_loop.shade(cell.color, at, pixel_size / 0.32) * light
  color.with_alpha(saturate((1 - abs(side)) * half_width(row) / pixel_size))
}

fn Garment.cell_at(self, stitch: Vec2) -> Cell? {
  row = try stitch.x.to_int(0, row_count - 1)
  column = try stitch.y.to_int(0, row_stitches - 1)
  cell = try @cells.items().get(row * row_stitches + column)
  if cell.is_worn { cell } else { none }
}
