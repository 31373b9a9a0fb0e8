// The thread that streams out of the bus. `along` runs from 0 at the land to 1 at the sweater.
import math { pi }
import shading { Vec2, mix, sin, smoothstep, srgb, vec2 }
import ./cord { Piece }
import ./twang { Twang }
import ./wool { Wool }
import ./yarn { strand_stitches }

const piece_count = 112

// The thread passes the door this far along, and only the part outside can be plucked.
const door: F32 = 0.62

pub data Strand { land_end: Vec2, sweater_end: Vec2, time: F32, twang: Twang = Twang {} }

// The line that the thread follows.
pub fn Strand.points(self) -> List<Vec2> {
  claim result.size == piece_count + 1
  claim identical(result[0], @land_end) and identical(result[piece_count], @sweater_end)

  var points = List.filled_by(piece_count + 1, k => @point_at(F32(k) / F32(piece_count)))
  points[0] = @land_end
  points[piece_count] = @sweater_end
  points
}

pub fn Strand.point_at(self, along: F32) -> Vec2 {
  @resting_at(along) + @twang.offset_at(min(along / door, 1))
}

// Takes hold of the thread near a place, if it's within `reach`.
pub fn Strand.hold(self, place: Vec2, reach: F32) -> Twang? {
  holds = List.filled_by(51, k => F32(k + 6) / 100)
  nearest = try holds.min_by(along => (@point_at(along) - place).length())
  if (@point_at(nearest) - place).length() <= reach {
    Twang { along: nearest / door }
  } else {
    none
  }
}

// It leaves the sweater level, so that it passes through the door, and then curves up to the
// needles.
fn Strand.resting_at(self, along: F32) -> Vec2 {
  span = @sweater_end - @land_end
  slack = sin(along * pi) * smoothstep(0, 30, span.x)
  in_wind = slack * smoothstep(0.75, 0.2, along)
  gust = vec2(sin(along * 9 + @time * 1.7) * 2.6, sin(along * 12 + @time * 2.9) * 1.7)

  // Unravelled wool keeps the kinks of its stitches.
  kink = sin(along * 95 + @time * 7) * 0.16 * slack
  @land_end + span * vec2(along, smoothstep(-0.02, 0.58, along)) + gust * in_wind + vec2(0, kink)
}

// `wools` starts with the stitch that's being knitted. The colors slide along the thread as the
// part of it that's `used` goes from 0 to 1.
pub fn Strand.pieces(self, wools: [Wool], used: F32) -> List<Piece> {
  // However it's blown about, it's drawn from the land to the sweater with no break.
  claim result.size == piece_count
  claim identical(result[0].from, @land_end) and identical(result[piece_count - 1].to, @sweater_end)
  claim every k in 1..piece_count { identical(result[k].from, result[k - 1].to) }

  points = @points()
  var pieces = List<Piece>(), twist = used * pi
  for k in 0..piece_count {
    invariant pieces.size == k
    invariant every j in 0..k {
      identical(pieces[j].from, points[j]) and identical(pieces[j].to, points[j + 1])
    }

    along = F32(k) / F32(piece_count)
    stitch = (used + along * F32(strand_stitches - 1)).to_int_clamped(0, strand_stitches - 1)
    (from, to) = (points[k], points[k + 1])
    radius = mix(0.42, 0.13, smoothstep(0.4, 1, along))
    pieces.push(Piece { from, to, color: srgb(wools[stitch].color), radius, twist })
    twist += (to - from).length()
  }

  pieces
}
