// Chooses the part of the world that the window shows. It rides along with the bus, unless it has
// been dragged back to look at the land.
import shading { Camera2d, Vec2, clamp, exp, mix, smoothstep, vec2 }
import ./layout { land_height }
import ./world { World }

const closest_zoom: F32 = 4
const town_limit: F32 = -70

// `home` is the usual view. `zoom` and `offset` say how the one that's shown differs from that.
pub type Camera {
  home: Camera2d = Camera2d { top_left: Vec2.zero(), size: vec2(1, 1) },
  zoom: F32 = 1,
  offset: Vec2 = Vec2.zero(),
  is_returning: Bool = false,
}

pub fn Camera.new() -> Camera { Camera {} }

// `aspect` is the window's width over its height.
pub fn Camera.step(edit self, trip: World, aspect: F32, seconds: F32) {
  home = riding(trip, aspect)
  if @is_returning {
    left = exp(-4 * seconds)
    (@zoom, @offset) = (mix(1, @zoom, left), @offset * left)
  } else if @is_left_behind() {
    @offset.x -= center_of(home).x - center_of(@home).x
  }

  @home = home
  @keep_in_bounds()
}

// The view opens close to the bus stop, and widens to the whole height of the land.
fn riding(trip: World, aspect: F32) -> Camera2d {
  widened = smoothstep(5, 9, F32(trip.time))
  height = max(mix(44, land_height + 4, widened), 92 / aspect)
  size = vec2(height * aspect, height)
  Camera2d {
    top_left: vec2(trip.edge() + 58 - size.x, mix(47, land_height / 2, widened) - height / 2),
    size,
  }
}

fn center_of(seen: Camera2d) -> Vec2 { seen.top_left + seen.size / 2 }

fn around(center: Vec2, size: Vec2) -> Camera2d { Camera2d { top_left: center - size / 2, size } }

pub fn Camera.seen(self) -> Camera2d { around(center_of(@home) + @offset, @home.size / @zoom) }

// The place in the world at a point of the window, which runs from (0, 0) to (1, 1).
pub fn Camera.place_at(self, point: Vec2) -> Vec2 { @seen().top_left + point * @seen().size }

// Slides the picture by a share of the window, and scales it about a point of the window.
pub fn Camera.move(edit self, by: Vec2, scale: F32, about: Vec2) {
  size_before = @seen().size
  @is_returning = false
  @zoom = clamp(@zoom * scale, 1, closest_zoom)
  @offset += (about - 0.5) * (size_before - @seen().size) - by * size_before
  @keep_in_bounds()
}

pub fn Camera.return_to_bus(edit self) { @is_returning = true }

pub fn Camera.has_strayed(self) -> Bool {
  not @is_returning and (@zoom > 1.05 or @is_left_behind())
}

// How far a zoomed view can move and still be inside the usual one.
fn Camera.leeway(self) -> Vec2 { @home.size * (1 - 1 / @zoom) / 2 }

fn Camera.is_left_behind(self) -> Bool { @offset.x < -@leeway().x - 6 }

fn Camera.keep_in_bounds(edit self) {
  to_town = vec2(max(@home.top_left.x - town_limit, 0), 0)
  @offset = @offset.min(@leeway()).max(-@leeway() - to_town)
}
