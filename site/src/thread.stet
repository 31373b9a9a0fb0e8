// The thread that streams out of the bus, which is the line that the yarn's strand follows through
// the air. `along` runs from 0 at the land to 1 at the sweater.
import math { pi }
import shading { Vec2, mix, smoothstep, srgb, vec2 }
import ./cord { Piece }
import ./layout { is_within }
import ./swing { swing }
import ./twang { Twang }
import ./wool { Wool }
import ./yarn { strand_stitches }

const pieces_per_stitch = 16
const piece_count = (strand_stitches - 1) * pieces_per_stitch

// The thread passes the door this far along, and only the part outside can be plucked.
const door: F32 = 0.62

pub data Thread { land_end: Vec2, sweater_end: Vec2, time: F32, twang: Twang = Twang {} }

// The whole trip is less than half this long, and the thread can't be pulled very far.
pub spec fn Thread.is_in_bounds(self) -> Bool {
  is_within(@land_end, 1e4) and is_within(@sweater_end, 1e4) and is_within(@twang.pull, 25)
}

// The line that the thread follows.
pub fn Thread.points(self) -> List<Vec2> {
  claim result.size == piece_count + 1
  claim identical(result[0], @land_end) and identical(result[piece_count], @sweater_end)
  claim if @is_in_bounds() {
    every point in result { point.is_finite() }
  }

  var points = List.filled_by(piece_count + 1, k => @point_at(F32(k) / F32(piece_count)))
  points[0] = @land_end
  points[piece_count] = @sweater_end
  points
}

pub fn Thread.point_at(self, along: F32) -> Vec2 {
  claim if @is_in_bounds() and 0 <= along <= 1 { result.is_finite() }

  @resting_at(along) + @twang.offset_at(min(along / door, 1))
}

// Takes hold of the thread near a place, if it's within `reach`.
pub fn Thread.hold(self, place: Vec2, reach: F32) -> Twang? {
  holds = List.filled_by(51, k => F32(k + 6) / 100)
  nearest = try holds.min_by(along => (@point_at(along) - place).length())
  if (@point_at(nearest) - place).length() <= reach {
    Twang { along: nearest / door }
  } else {
    none
  }
}

// It leaves the sweater level, so that it passes through the door, and then curves up to the
// needles.
fn Thread.resting_at(self, along: F32) -> Vec2 {
  claim if @is_in_bounds() and 0 <= along <= 1 { is_within(result, 1e6) }

  span = @sweater_end - @land_end
  (curve, sway) = (curve_at(span, along), sway_at(along, span.x, @time))
  prove if @is_in_bounds() { is_within(span, 3e4) }
  @land_end + curve + sway
}

fn curve_at(span: Vec2, along: F32) -> Vec2 {
  claim if is_within(span, 3e4) and 0 <= along <= 1 { is_within(result, 2e5) }

  span * vec2(along, smoothstep(-0.02, 0.58, along))
}

fn sway_at(along: F32, width: F32, time: F32) -> Vec2 {
  claim is_within(result, 60)

  slack = swing(along * pi) * smoothstep(0, 30, width)
  in_wind = slack * smoothstep(0.75, 0.2, along)
  gust = vec2(swing(along * 9 + time * 1.7) * 2.6, swing(along * 12 + time * 2.9) * 1.7)

  // Unravelled wool keeps the kinks of its stitches.
  kink = swing(along * 95 + time * 7) * 0.16 * slack
  prove -4 <= slack <= 4
  prove -16 <= in_wind <= 16
  prove -1 <= kink <= 1
  prove is_within(gust, 3)
  prove is_within(gust * in_wind, 50)
  gust * in_wind + vec2(0, kink)
}

// `wools` starts with the stitch that's being knitted. The colors slide along the thread as the
// part of it that's `used` goes from 0 to 1.
pub fn Thread.pieces(self, wools: [Wool], used: F32) -> List<Piece> {
  proved require wools.size == strand_stitches

  // However it's blown about, it's drawn from the land to the sweater with no break.
  claim result.size == piece_count
  claim identical(result[0].from, @land_end) and identical(result[piece_count - 1].to, @sweater_end)
  claim every k in 1..piece_count { identical(result[k].from, result[k - 1].to) }

  // Every piece can be seen.
  claim if @is_in_bounds() {
    every piece in result { piece.from.is_finite() and piece.to.is_finite() }
  }

  claim every piece in result { 0.1 <= piece.radius <= 0.5 }

  // The pieces have the wools' colors, in order.
  claim every k, piece in result {
    identical(piece.color, srgb(wools[stitch_of(k, used)].color))
  }

  points = @points()
  var pieces = List<Piece>(), twist = used * pi
  for k in 0..piece_count {
    invariant pieces.size == k
    invariant every j in 0..k {
      identical(pieces[j].from, points[j])
        and identical(pieces[j].to, points[j + 1])
        and 0.1 <= pieces[j].radius <= 0.5
        and identical(pieces[j].color, srgb(wools[stitch_of(j, used)].color))
    }

    (from, to) = (points[k], points[k + 1])
    color = srgb(wools[stitch_of(k, used)].color)
    pieces.push(Piece { from, to, color, radius: radius_at(F32(k) / F32(piece_count)), twist })
    twist += (to - from).length()
  }

  pieces
}

// The thread thins toward the sweater, whose stitches are smaller than the land's.
fn radius_at(along: F32) -> F32 {
  claim 0.1 <= result <= 0.5

  mix(0.42, 0.13, smoothstep(0.4, 1, along))
}

// Which of the strand's stitches a piece is part of.
fn stitch_of(piece: Int, used: F32) -> Int {
  (piece + (used * F32(pieces_per_stitch)).to_int_clamped(0, pieces_per_stitch)) / pieces_per_stitch
}

// The pieces go through the strand's stitches in order, and can leave out only one at an end.
pub proof fn stitches_are_in_order(used: F32) {
  claim 0 <= stitch_of(0, used) <= 1
  claim strand_stitches - 2 <= stitch_of(piece_count - 1, used) < strand_stitches
  claim every piece in 1..piece_count {
    0 <= stitch_of(piece, used) - stitch_of(piece - 1, used) <= 1
  }
}
