// Chooses the part of the world that the window shows. It rides along with the bus, unless it has
// been dragged back to look at the land, or pulled back to see the whole blanket.
import shading { Camera2d, Vec2, clamp, exp, mix, smoothstep, vec2 }
import ./fold { Fold, Shape, shape_of }
import ./layout { land_height }
import ./world { World, opening_seconds }

const closest_zoom: F32 = 4
const fold_seconds: F32 = 3
const town_limit: F32 = -70

// A tall picture keeps up to this much of its paper above the land, for the hoop.
const most_headroom: F32 = 92

// It takes this much zooming in to leave the blanket, since fingers tremble.
const firm_zoom: F32 = 1.2

// `home` is the usual view. `zoom` and `offset` say how the one that's shown differs from that.
pub type Camera {
  home: Camera2d = Camera2d { top_left: Vec2.zero(), size: vec2(1, 1) },
  zoom: F32 = 1,
  offset: Vec2 = Vec2.zero(),
  is_returning: Bool = false,
  // This builds up while someone tries to zoom out past the usual view.
  strain: F32 = 0,
  // How far someone has tried to zoom in on the blanket.
  approach: F32 = 1,
  pub is_pulled_back: Bool = false,
  pub readonly laid_out: Fold = Fold {},
}

pub fn Camera.new() -> Camera { Camera {} }

pub fn Camera.on_blanket() -> Camera {
  Camera { is_pulled_back: true, laid_out: Fold { amount: 1 } }
}

// `aspect` is the window's width over its height.
pub fn Camera.step(edit self, trip: World, aspect: F32, seconds: F32) {
  (home, shape) = (riding(trip, aspect), shape_of(aspect))
  if @is_returning {
    left = exp(-4 * seconds)
    (@zoom, @offset) = (mix(1, @zoom, left), @offset * left)
  } else if @is_left_behind() {
    @offset.x -= center_of(home).x - center_of(@home).x
  }

  // A close view stays on its place as the phone is turned.
  if shape != @laid_out.shape { @offset.y -= center_of(home).y - center_of(@home).y }

  @strain *= exp(-2 * seconds)
  if not @is_pulled_back { @approach = 1 }
  @home = home
  @keep_in_bounds()
  @step_fold(shape, seconds)
}

fn Camera.step_fold(edit self, shape: Shape, seconds: F32) {
  // A new anchor would make the strips jump, if they were on their way. But a new shape needs one,
  // since it numbers them differently.
  if shape != @laid_out.shape or not (0 < @laid_out.amount < 1) {
    @laid_out.shape = shape
    @laid_out.anchor = @laid_out.strip_at(center_of(@near()).x)
  }

  change = (if @is_pulled_back { seconds } else { -seconds }) / fold_seconds
  @laid_out.amount = clamp(@laid_out.amount + change, 0, 1)
}

// The view opens close to the bus stop, and widens to the whole height of the land.
fn riding(trip: World, aspect: F32) -> Camera2d {
  widened = smoothstep(5, F32(opening_seconds), F32(trip.time))
  height = max(mix(44, land_height + 4, widened), mix(92, 116, widened) / aspect)
  size = vec2(height * aspect, height)
  headroom = if shape_of(aspect) == :tall {
    min(height - land_height - 4, most_headroom)
  } else {
    0
  }

  middle = mix(47, (land_height - headroom) / 2, widened)
  Camera2d { top_left: vec2(trip.edge() + 58 - size.x, middle - height / 2), size }
}

// A square of the bare paper above a tall picture's land. It comes along with a view that looks
// back.
pub fn Camera.headroom(self) -> Camera2d? {
  if @laid_out.shape == :wide { return none }
  side = min(-@home.top_left.y - 2, most_headroom)
  looked_back = min(@offset.x + @leeway().x, 0)
  around(vec2(center_of(@home).x + looked_back, -2 - side / 2), vec2(side, side))
}

// How far down the usual view a height in the world is, from 0 to 1.
pub fn Camera.share_down(self, y: F32) -> F32 { (y - @home.top_left.y) / @home.size.y }

fn center_of(seen: Camera2d) -> Vec2 { seen.top_left + seen.size / 2 }

fn around(center: Vec2, size: Vec2) -> Camera2d { Camera2d { top_left: center - size / 2, size } }

fn Camera.near(self) -> Camera2d { around(center_of(@home) + @offset, @home.size / @zoom) }

// On the way out to the whole blanket, the view grows by a steady factor, which looks even.
pub fn Camera.seen(self) -> Camera2d {
  (near, blanket_size) = (@near(), @laid_out.shape.blanket_size())
  farthest = max(((blanket_size + vec2(130, 30)) / near.size).max_abs_component(), 2)
  scale = farthest.pow(smoothstep(0, 0.8, @laid_out.amount))
  middle = @laid_out.corner() + blanket_size / 2
  around(center_of(near).mix(middle, (scale - 1) / (farthest - 1)), near.size * scale)
}

// The place in the world at a point of the window, which runs from (0, 0) to (1, 1).
pub fn Camera.place_at(self, point: Vec2) -> Vec2 { @seen().top_left + point * @seen().size }

// The point of the window that the keys zoom about. A tall picture's land is below its middle.
pub fn Camera.focus(self) -> Vec2 {
  if @laid_out.shape == :wide or @laid_out.amount > 0 { return vec2(0.5, 0.5) }
  vec2(0.5, @share_down(land_height / 2))
}

// Slides the picture by a share of the window, and scales it about a point of the window.
pub fn Camera.move(edit self, by: Vec2, scale: F32, about: Vec2) {
  if @laid_out.amount > 0 {
    @approach = max(@approach * scale, 1)
    if @is_pulled_back and @approach > firm_zoom { @visit(about) }
    return
  }

  if @zoom == 1 { @strain += max(1 - scale, 0) }
  if @strain > 0.5 { (@is_pulled_back, @strain) = (true, 0) }

  size_before = @near().size
  @is_returning = false
  @zoom = clamp(@zoom * scale, 1, closest_zoom)
  @offset += (about - 0.5) * (size_before - @near().size) - by * size_before
  @keep_in_bounds()
}

// Goes down to the part of the blanket that's at this point of the window.
pub fn Camera.visit(edit self, point: Vec2) {
  x = @laid_out.along_ribbon(@place_at(point))
  (@is_pulled_back, @is_returning) = (false, false)
  (@zoom, @offset) = (1, vec2(x - center_of(@home).x, 0))
  @keep_in_bounds()
}

pub fn Camera.return_to_bus(edit self) {
  (@is_pulled_back, @is_returning) = (false, true)
  if @laid_out.amount == 1 { (@zoom, @offset) = (1, Vec2.zero()) }
}

pub fn Camera.has_strayed(self) -> Bool {
  not @is_returning and not @is_pulled_back and (@zoom > 1.05 or @is_left_behind())
}

pub fn Camera.is_at_bus(self) -> Bool { not @is_pulled_back and not @has_strayed() }

// How far a zoomed view can move and still be inside the usual one.
fn Camera.leeway(self) -> Vec2 { @home.size * (1 - 1 / @zoom) / 2 }

fn Camera.is_left_behind(self) -> Bool { @offset.x < -@leeway().x - 6 }

fn Camera.keep_in_bounds(edit self) {
  to_town = vec2(max(@home.top_left.x - town_limit, 0), 0)
  @offset = @offset.min(@leeway()).max(-@leeway() - to_town)
}
