// A whole sweater laid flat, as it lies in the drawer. It's drawn in SVG, in hundredths of the
// garment's units, so that any number can scroll by without the GPU.
import shading
import ./course { courses_per_stitch }
import ./dye
import ./garment { half_row, half_width, row_height }
import ./land { Land }
import ./sweater { Sweater, place_of, row_stitches, stitch_count }
import ./wool { Wool }
import ./yarn { strand_stitches }

// This many stitches at each end of a row are a sleeve's.
const sleeve_stitches = 4

data Look { wool: Wool, is_purl: Bool, is_faded: Bool }

// All the stitches that look alike, as one path.
pub data Patch { color: u32, path: Text }

fn is_unravelled(stitch: Int, courses: Int) -> Bool {
  stitch < courses / courses_per_stitch + strand_stitches
}

// What's faded is just what the owner has stopped wearing.
pub proof fn fades_what_is_gone(made: Land, stitch: Int) {
  claim is_unravelled(stitch, made.courses.size) == (stitch < stitch_count - made.yarn.worn.size)
}

fn look_of(design: Sweater, courses: Int, stitch: Int) -> Look {
  claim result.wool == design.stitches[stitch] and result.is_faded == is_unravelled(stitch, courses)

  (row, column) = place_of(stitch)
  Look {
    wool: design.stitches[stitch],
    is_purl: design.is_purl(row, column),
    is_faded: is_unravelled(stitch, courses),
  }
}

// The sweater of a trip that has this many courses.
pub fn patches(design: Sweater, courses: Int) -> List<Patch> {
  var paths = Map<Look, Text>()
  for stitch in 0..stitch_count {
    look = look_of(design, courses, stitch)
    paths.get_or_insert(look, "").add(outline(stitch, look.is_purl))
  }

  paths.map((look, path) => Patch {
    color: dye.paler(look.wool.color, if look.is_faded { 58 } else { 0 }),
    path,
  })
}

// A knit stitch is the two legs of a V, and a purl is one bump.
fn outline(stitch: Int, is_purl: Bool) -> Text {
  (row, column) = place_of(stitch)
  (top_left, top_right) = (point(row, column, 0, 1), point(row, column, 1, 1))
  (left, right) = (point(row, column, 0, 0), point(row, column, 1, 0))
  if is_purl {
    return "M{left}L{top_left} {top_right} {right}Q{point(row, column, 0.5, -1.1)} {left}z"
  }

  (cleft, tip) = (point(row, column, 0.5, 0.4), point(row, column, 0.5, -0.6))
  "M{tip}L{left} {top_left} {cleft} {top_right} {right} {tip} {cleft}z"
}

// A point that's some way `across` and `up` a stitch. The sleeves lie a little apart from the body.
fn point(row: Int, column: Int, across: F32, up: F32) -> Text {
  (side, height) = ((F32(column) + across) / half_row - 1, F32(row) + up)
  is_sleeve = column < sleeve_stitches or column >= row_stitches - sleeve_stitches
  spread = if is_sleeve { max(26 - height, 0) * 0.05 } else { 0 }
  x = side * half_width(height) + shading.sign(side) * spread
  "{(x * 100).to_int_clamped()},{(-height * row_height * 100).to_int_clamped()}"
}
