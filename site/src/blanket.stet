// Draws the land. Its stitches are copied to a texture as they're knitted, with a row for each
// course.
import gpu
import graphics { RenderPass, Texture }
import shading { Quad, Rgba, Vec2, modulo, smoothstep, srgb, vec2 }
import ./course { Course, Stitch }
import ./fabric
import ./fold { Fold }
import ./land { trip_courses }
import ./layout { course_width, land_height }
import ./seeds { Seed }
import ./world { World }

const margin: F32 = 3
const shadow = srgb(0x40301c)

// A texel's alpha says how its stitch is finished.
table alpha_of(finish: course.Finish) -> F32 {
  :purl   => 0.0
  :knit   => 0.5
  :bright => 1.0
}

pub type Blanket { stitches: Texture, seed: Seed = 0, copied: Size = 0 }

pub fn Blanket.new() -> Blanket {
  Blanket { stitches: graphics.create_writable_texture(course.height, trip_courses) }
}

// Sends the GPU the courses that it doesn't have yet, which for a new sweater is all of them.
pub fn Blanket.catch_up(edit self, seed: Seed, courses: [Course]) {
  first = if seed == @seed { min(@copied, courses.size) } else { 0 }
  (@seed, @copied) = (seed, courses.size)
  if first == courses.size { return }
  fresh = gpu.Buffer.of(courses[first..].flat_map(line => line.stitches.map(texel_of)))
  @stitches.fill_part(
    0,
    first,
    course.height,
    courses.size - first,
    (y, x) => fresh.items().get((x - first) * course.height + y),
  )
}

fn texel_of(stitch: Stitch) -> Rgba { srgb(stitch.color).with_alpha(alpha_of(stitch.finish)) }

// The part of the ribbon from `left` to `right`, and how far it has been moved.
data Strip { left: F32, right: F32, shift: Vec2 }

// The ribbon's ends have room for its shadow, and neighboring strips overlap so that no crack
// shows.
fn strips(edge: F32, laid_out: Fold) -> List<Strip> {
  (last, strip_width) = (laid_out.strip_at(edge), laid_out.shape.strip_width())
  List.filled_by(last + 1, strip => Strip {
    left: if strip == 0 { -margin } else { F32(strip) * strip_width - 0.05 },
    right: if strip == last { edge + margin } else { F32(strip + 1) * strip_width },
    shift: laid_out.shift(strip),
  })
}

fn Strip.quad(self) -> Quad {
  center = vec2(@left + @right, land_height) / 2 + @shift
  Quad.rectangle(center, vec2(@right - @left, land_height + 2 * margin), 0)
}

pub fn Blanket.draw(self, edit pass: RenderPass, trip: World, laid_out: Fold, pixel_size: F32) {
  (stitches, waves, knitted) = (@stitches, trip.ripples, F32(trip.distance))

  // Ripples are longer when they're seen from far away, or they'd be lost.
  ripple_scale = 1 + laid_out.amount * 3
  pass.draw_quads(
    gpu.Buffer.of(strips(trip.edge(), laid_out)),
    :alpha,
    strip => strip.quad(),
    (pixel, strip) => {
      place = pixel.position_2d() - strip.shift
      lift = waves.lift_at((knitted * course_width - place.x) / ripple_scale, place.y)
      rippled_color_at(stitches, place, lift, knitted, pixel_size)
    },
  )
}

// Two samples for each pixel keep the fine lines from shimmering as they slide by.
fn rippled_color_at(
  stitches: Texture,
  place: Vec2,
  lift: F32,
  knitted: F32,
  pixel_size: F32,
) -> Rgba {
  at = fabric.hand_knitted(vec2(place.x / course_width, place.y + lift))
  first = color_at(stitches, at - pixel_size / 4, knitted, pixel_size)
  second = color_at(stitches, at + pixel_size / 4, knitted, pixel_size)
  first.mix(second, 0.5) * shading.gray(1 + lift * 0.045).opaque()
}

// `knitted` counts courses, and its fraction is how much of the last one shows.
fn color_at(stitches: Texture, at: Vec2, knitted: F32, pixel_size: F32) -> Rgba {
  is_purl =
    is_knitted(at.map(shading.floor), knitted) and texel_at(stitches, at).a < alpha_of(:knit)
  yarn_loop = if is_purl { fabric.purl_loop(at) } else { fabric.knit_loop(at) }
  if not is_knitted(yarn_loop.stitch, knitted) { return shadow_at(at, knitted) }

  texel = texel_at(stitches, yarn_loop.stitch)
  color = yarn_loop.shade(texel.rgb(), at, pixel_size)
  if texel.a > alpha_of(:knit) {
    color.mix(texel.rgb() * 1.2, 0.25).opaque()
  } else {
    color.opaque()
  }
}

fn texel_at(stitches: Texture, at: Vec2) -> Rgba {
  stitches.load(at.y.to_int_clamped(0, course.height), at.x.to_int_clamped(0, trip_courses))
}

// The needles work down one course, and up the next.
fn is_knitted(stitch: Vec2, knitted: F32) -> Bool {
  down = (stitch.y + 0.5) / land_height
  along = if modulo(stitch.x, 2) < 1 { down } else { 1 - down }
  stitch.x >= 0 and 0 < down < 1 and stitch.x + along < knitted
}

// The shadow that the blanket casts on the paper around it.
fn shadow_at(at: Vec2, knitted: F32) -> Rgba {
  half = vec2(knitted, land_height) / 2
  outside = ((at - half - vec2(0, 0.5)).abs() - half).max(Vec2.zero()).length()
  shadow.with_alpha(smoothstep(1.6, -0.6, outside) * 0.6 * shading.saturate(knitted))
}
