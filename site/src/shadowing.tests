// A page with a GPU, and a World of the test's own that takes the same steps. That one says what
// each part of the page's picture should show.
import shading { Vec2, floor, vec2 }
import test_tabs { BrowserTab, TestColor, css, wait }
import ./camera { Camera }
import ./layout { course_width }
import ./looking { open_ride, press_at, ride_for, seed_of }
import ./progress { Progress }
import ./seeds { Seed }
import ./world { World }

// `size` is the canvas's, in pixels.
pub data Shadowed { tab: BrowserTab, size: Vec2, trip: World, eye: Camera }

pub fn Shadowed.new(seed: Seed, has_touch: Bool = false) -> Shadowed {
  tab = open_ride(seed, has_touch: has_touch)
  Shadowed { tab, size: canvas_size(tab), trip: World(seed), eye: Camera() }
}

fn canvas_size(tab: BrowserTab) -> Vec2 {
  box = tab.bounding_box(css("canvas"))
  vec2(F32(box.width.round()), F32(box.height.round()))
}

pub fn Shadowed.resize(edit self, width: Int, height: Int) {
  @tab.set_gpu_drawing(false)
  @tab.resize(width, height)
  @size = canvas_size(@tab)
}

pub fn Shadowed.ride(edit self, seconds: Int) {
  ride_for(@tab, 1s * seconds)
  for _ in 0..seconds * 2 { @follow_frame(0.5) }
}

// Draws one frame, less than half a second after the last.
pub fn Shadowed.blink(edit self, time: Duration) {
  wait(time)
  @follow_frame(F64(time.ms()) / 1000.0)
}

fn Shadowed.follow_frame(edit self, seconds: F64) {
  was_over = @trip.is_over()
  @trip.step(seconds)
  if @trip.is_over() and not was_over { @eye.is_pulled_back = true }
  @eye.step(@trip, @size.x / @size.y, F32(seconds))
}

// Runs one frame, and doesn't draw it.
pub fn Shadowed.skip_frame(edit self) {
  @tab.set_gpu_drawing(false)
  wait(500ms)
  @follow_frame(0.5)
}

pub fn Shadowed.toggle_pause(edit self) {
  @tab.press("k")
  @trip.toggle_pause()
}

pub fn Shadowed.toggle_hurry(edit self) {
  @tab.press("h")
  @trip.toggle_hurry()
}

pub fn Shadowed.pluck(edit self) {
  @tab.press("p")
  @trip.pluck()
}

pub fn Shadowed.toggle_blanket(edit self) {
  @tab.press("b")
  if @eye.is_pulled_back { @eye.return_to_bus() } else { @eye.is_pulled_back = true }
}

// Zooms all the way in, and then looks back by some tenths of the window.
pub fn Shadowed.look_closer(edit self, tenths_back: Int) {
  for _ in 0..2 { @tab.press("=") }
  @eye.move(Vec2.zero(), 4, @eye.focus())
  for _ in 0..tenths_back {
    @tab.press("left")
    @eye.move(vec2(0.1, 0), 1, vec2(0.5, 0.5))
  }
}

// Pulls back to the blanket, and taps course `x`.
pub fn Shadowed.visit(edit self, x: Int) {
  if not @eye.is_pulled_back { @toggle_blanket() }
  @ride(3)
  (across, down) = @pixels_at(vec2(F32(x) * course_width, 40), @strip_of(x))[0]
  press_at(@tab, across, down)
  @tab.pointer_up()
  @eye.visit(vec2(F32(across), F32(down)) / @size)
  @ride(3)
}

pub fn Shadowed.change_sweater(edit self) {
  @tab.click("New sweater")
  (@trip, @eye) = (World(seed_of(@tab)), Camera())
}

// It has two seconds to show the trip again.
pub fn Shadowed.reload(edit self) {
  @tab.set_gpu_drawing(false)
  @tab.reload()
  @eye = if @trip.is_over() { Camera.on_blanket() } else { Camera() }
  @trip = World.taken_up(@trip.seed, @trip.progress() else panic("nothing has been kept"))
  @ride(2)
}

// It has two seconds to show the link's place.
pub fn Shadowed.follow_link(edit self, seed: Seed, courses: Int, is_drawn: Bool = true) {
  @tab.set_gpu_drawing(false)
  @tab.visit("/?seed={seed}&at={courses}")
  (@trip, @eye) = (World.taken_up(seed, Progress { courses: F64(courses) }), Camera())
  if is_drawn {
    @ride(2)
  } else {
    for _ in 0..4 { @skip_frame() }
  }
}

// The bus waits until the page has found another GPU.
pub fn Shadowed.lose_gpu(edit self) {
  @tab.lose_gpu()
  wait(6s)
  @ride(1)
}

// The strip that course `x` is on.
pub fn Shadowed.strip_of(self, x: Int) -> Int { x / @eye.laid_out.shape.strip_courses() }

// The four pixels around a place on one strip of the ribbon, with the nearest first.
pub fn Shadowed.pixels_at(self, place: Vec2, strip: Int) -> List<(Int, Int)> {
  at = (place + @eye.laid_out.shift(strip) - @eye.seen().top_left) / @eye.seen().size * @size
  [vec2(-0.5, -0.5), vec2(0.5, -0.5), vec2(-0.5, 0.5), vec2(0.5, 0.5)]
    .map(corner => (at + corner).map(floor))
    .sorted_by(pixel => (pixel + 0.5 - at).length())
    .map(pixel => (pixel.x.to_int_clamped(), pixel.y.to_int_clamped()))
}

pub fn Shadowed.color_at(self, pixel: (Int, Int)) -> TestColor {
  @tab.color_at(css("canvas"), F64(pixel.0), F64(pixel.1))
}
