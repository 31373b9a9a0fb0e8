// The trip and the view that the page is showing, and what a person can do to them.
import shading { Vec2, vec2 }
import extra/gestures
import ./autosave
import ./camera { Camera }
import ./sound
import ./world { World }

// The thread can be grabbed from this many pixels away.
const reach_pixels: F32 = 28

pub var trip = before_boarding()
pub var eye = Camera()
var pointers = gestures.Pointers.new()

// This stands in until the page has read its seed.
fn before_boarding() -> World { World(0) }

// Shows the trip that opening.stet has chosen.
pub fn begin(take opened: World) {
  @trip = opened
  @eye = if @trip.is_over() { Camera.on_blanket() } else { Camera() }
}

pub fn step(seconds: F64, aspect: F32) {
  claim never uses begin

  (was_over, time_before) = (@trip.is_over(), @trip.time)
  @trip.step(seconds)
  if not was_over and @trip.time > time_before and @trip.progress() is some(made) {
    autosave.drive_to(made)
  }

  if @trip.is_over() and not was_over { @eye.is_pulled_back = true }
  @eye.step(@trip, aspect, F32(seconds))
}

pub fn return_to_bus() { @eye.return_to_bus() }

pub fn toggle_blanket() {
  if @eye.is_pulled_back { return_to_bus() } else { @eye.is_pulled_back = true }
}

pub fn toggle_hurry() { @trip.toggle_hurry() }

pub fn toggle_pause() {
  @trip.toggle_pause()
  autosave.save()
}

pub fn pluck() {
  @trip.pluck()
  sound.pluck(@trip.land.yarn.strand[0])
}

// Measures a place or a movement in shares of the canvas.
fn share_of(event: PointerEvent, x: F64, y: F64) -> Vec2 {
  vec2(F32(x / event.width), F32(y / event.height))
}

// A second finger makes a pinch, even if the first is on the thread.
pub fn press(event: PointerEvent) {
  // Only a finger, a pen or the main button starts a gesture. The rest are the browser's.
  claim before gestures.Pointers.press(_, _) { event.button == 0 }
  claim before World.grab(_, _, _) { event.button == 0 }

  if event.button != 0 { return }
  @pointers.press(event)
  if @pointers.count() > 1 {
    @trip.let_go()
    return
  }

  reach = reach_pixels * @eye.seen().size.y / F32(event.height)
  place = @eye.place_at(share_of(event, event.x, event.y))
  @trip.grab(place - @eye.laid_out.shift(@eye.laid_out.strip_at(@trip.edge())), reach)
}

pub fn drag(event: PointerEvent) {
  motion = @pointers.move(event) else return
  if @trip.is_thread_held {
    @trip.pull(share_of(event, motion.dx, motion.dy) * @eye.seen().size)
  } else {
    look(event, motion)
  }
}

pub fn turn_wheel(event: PointerEvent) { look(event, gestures.wheel(event, always_zooms: true)) }

fn look(event: PointerEvent, motion: gestures.Motion) {
  @eye.move(
    share_of(event, motion.dx, motion.dy),
    F32(motion.scale),
    share_of(event, motion.x, motion.y),
  )
}

// The arrows slide the view, and + and - zoom it. No button has a use for those keys, so they work
// wherever the focus is.
pub fn look_by_key(event: KeyEvent) {
  motion = gestures.key(KeyEvent { ..event, target_is_self: true }, 1.0, 1.0) else return
  event.prevent_default()
  @eye.move(vec2(F32(motion.dx), F32(motion.dy)), F32(motion.scale), @eye.focus())
}

// A tap on the blanket goes to that place, and any other plucks the thread.
pub fn lift(event: PointerEvent) {
  is_tap = @pointers.lift(event)
  if is_tap and @eye.is_pulled_back {
    @trip.let_go()
    @eye.visit(share_of(event, event.x, event.y))
  } else if is_tap or @trip.is_thread_held {
    pluck()
  }
}

pub fn cancel(event: PointerEvent) {
  @pointers.cancel(event)
  if @trip.is_thread_held { pluck() }
}
