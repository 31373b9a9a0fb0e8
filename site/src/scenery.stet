// The picture that the needles follow.
import ./course { Stitch, courses_per_stitch, knit }
import ./dye
import ./sweater { Sweater }
import ./wool { Wool }

pub type Scenery { design: Sweater }

pub fn Scenery.new(design: Sweater) -> Scenery { Scenery { design } }

// The stitches of course `x`, from the top down.
pub fn Scenery.picture(self, x: Int, wool: Wool) -> List<Stitch> {
  stripe = @design.stripe_at(x / courses_per_stitch / sweater.row_stitches)
  sky = dye.paler(stripe.wool.color, 60)
  List.filled_by(course.height, y => knit(if y < 40 { sky } else { wool.color }))
}
