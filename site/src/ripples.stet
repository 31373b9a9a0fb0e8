// The waves that a pluck sends back through the hills. They move where stitches are drawn, and
// change none of them.
import shading { exp, sin, smoothstep }
import ./course { road_top }

const most_ripples = 6
const speed: F32 = 36
const life_seconds: F32 = 5

pub data Ripple { age: F32 = life_seconds, height: F32 = 0 }

pub data Ripples { waves: [Ripple; most_ripples] = [Ripple {}; most_ripples] }

// The new ripple takes the place of the oldest.
pub fn Ripples.start(edit self, height: F32) {
  @waves.sort_with((a, b) => a.age > b.age)
  @waves[0] = Ripple { age: 0, height }
}

pub fn Ripples.step(edit self, seconds: F32) {
  for edit wave in @waves { wave.age = min(wave.age + seconds, life_seconds) }
}

// How far the fabric is lifted at a place that's `behind` the needles. The road stays where it is.
pub fn Ripples.lift_at(self, behind: F32, y: F32) -> F32 {
  var lift: F32 = 0
  for wave in @waves {
    from_crest = behind + 12 + (y - 33).abs() * 0.15 - wave.age * speed
    strength = wave.height * smoothstep(0, 0.15, wave.age) * smoothstep(life_seconds, 1, wave.age)
    lift += sin(from_crest * 0.24) * exp(-from_crest * from_crest / 420) * strength
  }

  shading.clamp(lift, -7, 7) * smoothstep(-12, 28, y) * smoothstep(F32(road_top), 40, y)
}
