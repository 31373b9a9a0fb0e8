// The page's state, and what a person can do to it.
import shading { Camera2d, vec2 }
import extra/gestures
import ./camera
import ./world { World }

// The thread can be grabbed from this many pixels away.
const reach_pixels: F32 = 28

pub var trip = World(0)
var pointers = gestures.Pointers.new()

pub fn begin(seed: Int) { @trip = World(seed) }

pub fn step(seconds: F64) { @trip.step(seconds) }

pub fn toggle_hurry() { @trip.is_hurrying = not @trip.is_hurrying }

pub fn pluck() { @trip.pluck() }

fn seen_by(event: PointerEvent) -> Camera2d {
  camera.riding(@trip.edge(), F32(event.width / event.height))
}

pub fn press(event: PointerEvent) {
  @pointers.press(event)
  seen = seen_by(event)
  pixel_size = seen.size.y / F32(event.height)
  @trip.grab(
    seen.top_left + vec2(F32(event.x), F32(event.y)) * pixel_size,
    reach_pixels * pixel_size,
  )
}

pub fn drag(event: PointerEvent) {
  motion = @pointers.move(event) else return
  pixel_size = seen_by(event).size.y / F32(event.height)
  if @trip.is_thread_held {
    @trip.pull(vec2(F32(motion.dx), F32(motion.dy)) * pixel_size)
  }
}

pub fn lift(event: PointerEvent) {
  if @pointers.lift(event) or @trip.is_thread_held { pluck() }
}

pub fn cancel(event: PointerEvent) {
  @pointers.cancel(event)
  if @trip.is_thread_held { pluck() }
}
