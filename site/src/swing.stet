// Numbers from -1 to 1, for whatever moves the thread. One NaN would make the whole of it vanish.
import shading { sin }

// The nearest number from -1 to 1, or 0 for a NaN.
pub fn within_one(share: F32) -> F32 {
  claim -1 <= result <= 1
  claim if -1 <= share <= 1 { result == share }

  if share.is_nan() { 0 } else { share.clamp(-1, 1) }
}

// A sine that's always a number. `sin` isn't, for a very large angle.
pub fn swing(angle: F32) -> F32 {
  claim -1 <= result <= 1

  within_one(sin(angle))
}

expect swing(1) == sin(1) and swing(1e9) == 0
