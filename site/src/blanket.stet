// Draws the land. Its stitches are copied to a texture as they're knitted, with a row for each
// course.
import gpu
import graphics { RenderPass, Texture }
import shading { Quad, Rgba, Vec2, modulo, smoothstep, srgb, vec2 }
import ./course { Course, Stitch }
import ./fabric
import ./land { trip_courses }
import ./layout { course_width, land_height }
import ./world { World }

const shadow = srgb(0x40301c)

// A texel's alpha says how its stitch is finished.
table alpha_of(finish: course.Finish) -> F32 {
  :purl   => 0.0
  :knit   => 0.5
  :bright => 1.0
}

pub type Blanket { stitches: Texture, seed: Int = 0, copied: Size = 0 }

pub fn Blanket.new() -> Blanket {
  Blanket { stitches: graphics.create_writable_texture(course.height, trip_courses) }
}

// Sends the GPU the courses that it doesn't have yet, which for a new sweater is all of them.
pub fn Blanket.catch_up(edit self, seed: Int, courses: [Course]) {
  first = if seed == @seed { min(@copied, courses.size) } else { 0 }
  (@seed, @copied) = (seed, courses.size)
  if first == courses.size { return }
  fresh = gpu.Buffer.of(courses[first..].flat_map(line => line.stitches.map(texel_of)))
  @stitches.fill_part(
    0,
    first,
    course.height,
    courses.size - first,
    (y, x) => fresh.items().get((x - first) * course.height + y),
  )
}

fn texel_of(stitch: Stitch) -> Rgba { srgb(stitch.color).with_alpha(alpha_of(stitch.finish)) }

pub fn Blanket.draw(self, edit pass: RenderPass, trip: World, pixel_size: F32) {
  (stitches, waves, knitted) = (@stitches, trip.ripples, F32(trip.distance))
  pass.draw_quads(
    gpu.Buffer.of([vec2(trip.edge(), land_height)]),
    :alpha,
    whole => Quad.rectangle(whole / 2, whole + 6, 0),
    (pixel, _) => {
      place = pixel.position_2d()
      lift = waves.lift_at(knitted * course_width - place.x, place.y)
      rippled_color_at(stitches, place, lift, knitted, pixel_size)
    },
  )
}

// Two samples for each pixel keep the fine lines from shimmering as they slide by.
fn rippled_color_at(
  stitches: Texture,
  place: Vec2,
  lift: F32,
  knitted: F32,
  pixel_size: F32,
) -> Rgba {
  at = fabric.hand_knitted(vec2(place.x / course_width, place.y + lift))
  first = color_at(stitches, at - pixel_size / 4, knitted, pixel_size)
  second = color_at(stitches, at + pixel_size / 4, knitted, pixel_size)
  first.mix(second, 0.5) * shading.gray(1 + lift * 0.045).opaque()
}

// `knitted` counts courses, and its fraction is how much of the last one shows.
fn color_at(stitches: Texture, at: Vec2, knitted: F32, pixel_size: F32) -> Rgba {
  is_purl =
    is_knitted(at.map(shading.floor), knitted) and texel_at(stitches, at).a < alpha_of(:knit)
  yarn = if is_purl { fabric.purl_loop(at) } else { fabric.knit_loop(at) }
  if not is_knitted(yarn.stitch, knitted) { return shadow_at(at, knitted) }

  texel = texel_at(stitches, yarn.stitch)
  color = yarn.shade(texel.rgb(), at, pixel_size)
  if texel.a > alpha_of(:knit) {
    color.mix(texel.rgb() * 1.2, 0.25).opaque()
  } else {
    color.opaque()
  }
}

fn texel_at(stitches: Texture, at: Vec2) -> Rgba {
  stitches.load(at.y.to_int_clamped(0, course.height), at.x.to_int_clamped(0, trip_courses))
}

// The needles work down one course, and up the next.
fn is_knitted(stitch: Vec2, knitted: F32) -> Bool {
  down = (stitch.y + 0.5) / land_height
  along = if modulo(stitch.x, 2) < 1 { down } else { 1 - down }
  stitch.x >= 0 and 0 < down < 1 and stitch.x + along < knitted
}

// The shadow that the blanket casts on the paper around it.
fn shadow_at(at: Vec2, knitted: F32) -> Rgba {
  half = vec2(knitted, land_height) / 2
  outside = ((at - half - vec2(0, 0.5)).abs() - half).max(Vec2.zero()).length()
  shadow.with_alpha(smoothstep(1.6, -0.6, outside) * 0.6 * shading.saturate(knitted))
}
