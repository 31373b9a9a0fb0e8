// A course is one line of the land's stitches, from the top of the sky to the bottom of the
// blanket.
import ./wool { Wool }

// These count stitches down from the top.
pub const road_top = 61
pub const road_bottom = 67
pub const height = 76

// Along both edges of the blanket, this many stitches show the wool just as it left the sweater.
pub const selvedge = 2

// One of the sweater's stitches has enough wool for this many courses.
pub const courses_per_stitch = 6

// A knit stitch is a V, a purl is a bump, and a bright one is a V that shines.
pub type Finish = knit | purl | bright

pub data Stitch { color: u32, finish: Finish }

pub fn knit(color: u32) -> Stitch { Stitch { color, finish: :knit } }

pub fn purl(color: u32) -> Stitch { Stitch { color, finish: :purl } }

pub fn bright(color: u32) -> Stitch { Stitch { color, finish: :bright } }

pub type Course { pub readonly wool: Wool, pub readonly stitches: List<Stitch> }
  claim @stitches.size == height
  // Whatever is in the picture, the wool shows at the top and at the bottom.
  claim every y in 0..selvedge {
    @stitches[y] == knit(@wool.color) and @stitches[height - 1 - y] == knit(@wool.color)
  }

// Whether every stitch between the selvedges is the picture's.
pub spec fn Course.shows(self, picture: [Stitch]) -> Bool {
  picture.size == height and every y in selvedge..height - selvedge { @stitches[y] == picture[y] }
}

pub fn Course.new(wool: Wool, take picture: List<Stitch>) -> Course {
  require picture.size == height
  claim result.wool == wool and result.shows(old picture)

  picture[..selvedge].fill(knit(wool.color))
  picture[height - selvedge..].fill(knit(wool.color))
  Course { wool, stitches: picture }
}
