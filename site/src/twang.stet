// What a pluck does to the thread.
import shading { Vec2, exp, modulo, sign }
import ./layout { is_within }
import ./swing { within_one }

// The thread was pulled aside by `pull` at one point `along` it, and let go `age` seconds ago.
pub data Twang { along: F32 = 0.4, pull: Vec2 = Vec2.zero(), age: F32 = 0 }

// The bend splits into two that run in opposite directions, and turn over at each end.
pub fn Twang.offset_at(self, along: F32) -> Vec2 {
  claim if is_within(@pull, 25) { is_within(result, 26) }

  gone = @age * 9
  @pull * within_one((@bend_at(along + gone) + @bend_at(along - gone)) / 2 * exp(-@age * 2.2))
}

fn Twang.bend_at(self, along: F32) -> F32 {
  folded = modulo(along + 1, 2) - 1
  sign(folded) * min(folded.abs() / @along, (1 - folded.abs()) / (1 - @along))
}

test "a twang starts where it was pulled to, never moves the ends, and dies away" (tenths: u8) {
  held = Twang { along: 0.25, pull: shading.vec2(0, 8) }
  expect held.offset_at(0.25) == held.pull

  ringing = Twang { ..held, age: F32(tenths) / 10 }
  expect ringing.offset_at(0).length() < 0.001 and ringing.offset_at(1).length() < 0.001
  if tenths > 30 { expect ringing.offset_at(0.25).length() < 0.02 }
}
