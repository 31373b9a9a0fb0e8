// How the owner finally notices. At the sea a gull lands on the thread, and takes it for a worm.
import shading { Vec2, direction, sin, smoothstep, vec2 }
import ./felt { Collage }
import ./owner { Mood }

// Each beat `begins` this many seconds after the bus stops.
pub table Beat | begins: F32 | mood: Mood    | words: Str {
  landing      | 0.0         | :reading      | "Castoff, the end of the line. A gull has seen the thread."
  tugging      | 5.0         | :reading      | "It looks like a very long worm."
  jolt         | 9.0         | :startled     | "Something is tugging at that collar."
  glance       | 12.0        | :looking_down | "There was more of this sweater this morning."
  look_back    | 16.0        | :looking_back | "Oh. There it is."
  smile        | 20.0        | :delighted    | "It never fitted so well."
}

// The gull tugs at these times.
pub const tugs: [F32; 3] = [5.5, 7.2, 8.8]

// The view pulls back by itself at this time.
pub const curtain: F32 = 26

pub fn beat_at(time: F32) -> Beat {
  Beat.all.last_where(beat => beat.begins <= time) else :landing
}

// How far the book has sunk, from 0 to 1.
pub fn book_drop(time: F32) -> F32 { smoothstep(0, 1.2, time - Beat.jolt.begins) }

const feathers = 0xfcfcfa
const wing_gray = 0xa4aebc
const yolk = 0xf0b030

pub fn add_gull(edit art: Collage, perch: Vec2, time: F32) {
  aloft = smoothstep(4.5, 0, time)
  art.origin = perch + vec2(-70 * aloft, -60 * aloft * aloft)
  peck = tugs.sum(tug => smoothstep(0.6, 0.15, (time - tug + 0.15).abs()))
  (head, gaze) = (vec2(1.7, -5.2).mix(vec2(2.6, -1.2), peck), direction(0.1 + peck * 1.6))
  for leg in [F32(-0.5), 0.4] { art.stroke(vec2(leg, -2), vec2(leg * 0.5, 0), 0.15, yolk) }

  art.stroke(vec2(-1.5, -2.7), vec2(-3.5, -3.2 - peck), 0.5, feathers)
  art.stroke(head, head + gaze * 2, 0.28, yolk)
  art.stroke(vec2(-1, -2.8), vec2(0.8, -2.9), 1.35, feathers)
  art.stroke(vec2(1, -3.1), head, 0.98, feathers)
  art.disc(head + gaze * 0.3 - vec2(0, 0.2), 0.17, 0x2c2733, material: :paint)

  (shoulder, flap) = (vec2(0.2, -3.1), smoothstep(0, 0.05, aloft))
  wing = direction(3.2 + flap * (0.5 + sin(time * 10))) * (2.6 + flap * 1.6)
  art.stroke(shoulder + wing, shoulder + wing * 1.5, 0.36, 0x2c2733)
  art.stroke(shoulder, shoulder + wing, 0.82, wing_gray)
}
