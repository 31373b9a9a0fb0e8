// The one length of yarn that the whole world is made of, measured in the sweater's stitches. Other
// modules can only move it by `pull`, so its rules hold whatever they do.
import ./sweater { Sweater, row_stitches, stitch_count }
import ./wool { Wool }

// This much yarn is in the air between the sweater and the needles.
pub const strand_stitches = 8

// The bus stops when this much has been knitted, which leaves the top of the collar.
pub const trip_stitches = 40 * row_stitches

// `whole` is the sweater's yarn from the hem to the collar, and the other three are where it is
// now.
pub type Yarn {
  pub readonly whole: List<Wool>,
  pub readonly knitted: List<Wool>,
  pub readonly strand: List<Wool>,
  pub readonly worn: List<Wool>,
}
  // The land, the strand and the sweater join end to end, with nothing lost, added or out of order.
  claim @knitted + @strand + @worn == @whole
  // The strand never runs out, and never comes off its owner.
  claim @strand.size == strand_stitches and @worn.size >= row_stitches
  claim @whole.size == stitch_count and @knitted.size <= trip_stitches

// The yarn of a sweater that has just snagged.
pub fn Yarn.new(snagged: Sweater) -> Yarn {
  claim result.whole == snagged.stitches and result.knitted.is_empty()

  whole = snagged.stitches
  Yarn { whole, knitted: [], strand: whole[..strand_stitches], worn: whole[strand_stitches..] }
}

// Moves the yarn along by one stitch, out of the sweater at one end and into the land at the other.
pub fn Yarn.pull(edit self) {
  proved require @knitted.size < trip_stitches
  claim @knitted.size == old @knitted.size + 1 and @whole == old @whole

  @strand.push(@worn.remove(0))
  @knitted.push(@strand.remove(0))
}
