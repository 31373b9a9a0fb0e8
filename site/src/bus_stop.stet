// The shelter where the sweater snags, and the town behind it, which is only pencilled in.
import gpu
import graphics { RenderPass }
import math { tau }
import shading { direction, random, srgb, vec2 }
import ./cord { Piece }
import ./course { road_top }
import ./felt { Collage }
import ./layout { ground }
import ./needles
import ./wool { Wool }

// The nail that the hem is caught on.
pub const nail = vec2(-2.2, ground - 7)

const timber = 0x3f7a64
const washes: List<u32> = [0xe2b8a0, 0xc2ccd4, 0xe6d2a0, 0xc4d0b4]

pub fn draw(edit pass: RenderPass, hem: Wool, pixel_size: F32) {
  var art = Collage()
  art.origin = vec2(0, F32(road_top))
  for house in 0..9 { add_house(edit art, house) }

  add_shelter(edit art)
  art.draw(edit pass, pixel_size)
  cord.draw(edit pass, gpu.Buffer.of(snag(hem)), pixel_size)
}

// The loop of the hem that's caught on the nail, and its tail, which runs into the first course.
fn snag(hem: Wool) -> List<Piece> {
  around = List.filled_by(11, k => nail + direction(F32(k) / 10 * tau) * vec2(1, 0.7))
  (points, color) = (around + [needles.crossing(0, 0)], srgb(hem.color))
  List.filled_by(around.size, k => Piece { from: points[k], to: points[k + 1], color, radius: 0.3 })
}

fn add_shelter(edit art: Collage) {
  art.origin = vec2(0, ground)
  art.box(-20, -20, -3, -1, 0xd7e6df, corner: 0.4, material: :hemmed)
  art.box(-20, -9.5, -3, -0.6, 0x6ba088, material: :hemmed)
  art.box(-17.5, -18, -12.5, -11.2, 0xfffaf0)
  for line in 0..5 {
    y = -16.8 + F32(line) * 1.1
    art.stroke(
      vec2(-16.6, y),
      vec2(-14.6 + random(line) * 1.3, y),
      0.11,
      0x6b6258,
      material: :paint,
    )
  }

  for leg in [F32(-17), -7] { art.box(leg, -4.5, leg + 0.9, 0, 0x7a4e30) }
  art.box(-18.4, -5.3, -4.8, -4.2, 0xb07c48, corner: 0.4)
  for post in [F32(-21), -3.6] { art.box(post, -21, post + 1.3, 0, timber) }
  art.box(-22.6, -23, -0.8, -20, timber, corner: 1.2, material: :hemmed)
  add_sign(edit art, -27)
  art.stroke(
    nail - art.origin - vec2(0.5, 0),
    nail - art.origin + vec2(0.6, -0.4),
    0.16,
    0x9a9aa4,
    material: :wood,
  )
}

fn add_sign(edit art: Collage, x: F32) {
  art.stroke(vec2(x, -0.3), vec2(x, -22), 0.3, 0x77747c, material: :wood)
  art.disc(vec2(x, -22), 2.9, 0xc9372f)
  art.disc(vec2(x, -22), 2.2, 0xfffaf0)
  art.box(x - 1.4, -23, x + 1.4, -21.3, 0x34456e, corner: 0.4, material: :paint)
  art.box(x - 1, -22.7, x + 1, -22.2, 0xfffaf0, material: :paint)
  for side in [F32(-0.75), 0.75] {
    art.disc(vec2(x + side, -21.2), 0.38, 0x34456e, material: :paint)
  }
}

fn add_house(edit art: Collage, number: Int) {
  (left, top) = (-17.5 - F32(number) * 16, -31 - random(number + 3) * 14)
  art.box(left + 2, top - 6, left + 4.4, top - 3, 0xd0a890, material: :pencil)
  art.box(left - 0.4, top - 3, left + 15.4, top, 0xa8a8b4, material: :pencil)
  art.box(left, top, left + 15, 0, washes[number % washes.size], material: :pencil)
  art.box(left + 5.5, -8.5, left + 9.5, 0, 0xa8a8b4, corner: 0.6, material: :pencil)
  for pane in 0..4 {
    (x, y) = (left + 2.5 + F32(pane % 2) * 6.5, top + 3 + F32(pane / 2) * 9.5)
    art.box(x, y, x + 3.5, y + 3, 0xffffff, material: :pencil)
    art.box(x, y + 3, x + 3.5, y + 6, 0xffffff, material: :pencil)
  }
}
