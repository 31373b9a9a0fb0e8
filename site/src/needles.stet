// The pair of needles at the edge of the land, and the loops of yarn that are on them.
import shading { Vec2, direction, mix, sin, smoothstep, srgb, vec2 }
import ./bus_stop { nail }
import ./cord { Piece }
import ./course
import ./felt { Collage }
import ./layout { is_within, land_height }
import ./swing { swing }
import ./wool { Wool }

const birch = 0xe0b878
const bead = 0xc9372f

// Where the needles cross. That begins beside the nail, and then wanders up and down the edge.
pub fn crossing(edge: F32, time: F32) -> Vec2 {
  claim if 0 <= edge <= 5000 { is_within(result, 6000) }

  vec2(edge + 0.6, mix(nail.y, 33 + swing(time * 0.35) * 7, smoothstep(1, 30, edge)))
}

// One needle holds the whole edge, and the other dips in and out as `clicks` goes up.
pub fn add(edit art: Collage, at: Vec2, clicks: F32) {
  art.origin = Vec2.zero()
  art.opacity = presence(at)
  art.stroke(vec2(at.x, -1.2), vec2(at.x, land_height), 0.62, birch, material: :wood)
  art.disc(vec2(at.x, land_height + 0.6), 1.2, bead, material: :wood)

  heading = direction(-1.15 + sin(clicks) * 0.05)
  tip = at - heading * (3.5 + sin(clicks + 1.2) * 1.3)
  art.stroke(tip - heading * 1.2, tip, 0.3, birch, material: :wood)
  art.stroke(tip, tip + heading * 25, 0.55, birch, material: :wood)
  art.disc(tip + heading * 25, 1.2, bead, material: :wood)
  art.opacity = 1
}

// The needles appear as the first course is cast on.
fn presence(at: Vec2) -> F32 { smoothstep(0.6, 1.2, at.x) }

// A loop for each stitch of the edge. Those near the crossing are stretched.
pub fn loops(at: Vec2, wool: Wool) -> List<Piece> {
  if presence(at) < 0.5 { return [] }
  color = srgb(wool.color)
  List.filled_by(course.height, stitch => {
    y = F32(stitch) + 0.5
    reach = 0.5 + smoothstep(3, 0, (y - at.y).abs()) * 0.6
    Piece {
      from: vec2(at.x - 1.2, y + 0.15),
      to: vec2(at.x + reach, y - 0.15),
      color,
      radius: 0.27,
      twist: y,
    }
  })
}
