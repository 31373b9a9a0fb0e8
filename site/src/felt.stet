// Everything that isn't knitted is a collage of rounded shapes, most of them cut from felt.
import gpu
import graphics { RenderPass }
import shading { Quad, Rgb, Rgba, Vec2, abs, fract, noise, saturate, smoothstep, sqrt, srgb, vec2 }

// Hemmed felt has a running stitch around its edge, and paint lies flat, with no shadow. Wood is
// rounded and polished, fleece is a soft wisp, and pencil is an outline with a pale wash.
pub type Material = felt | hemmed | paint | wood | fleece | pencil

pub data Patch {
  center: Vec2,
  half: Vec2,
  corner: F32,
  angle: F32,
  color: Rgb,
  material: Material,
  opacity: F32,
}

// Later patches cover earlier ones. Each is placed from `origin`, and takes the current `opacity`.
pub type Collage {
  pub origin: Vec2 = Vec2.zero(),
  pub opacity: F32 = 1,
  pub readonly patches: List<Patch> = [],
}

pub fn Collage.new() -> Collage { Collage {} }

pub fn Collage.box(
  edit self,
  left: F32,
  top: F32,
  right: F32,
  bottom: F32,
  color: u32,
  corner: F32 = 0.2,
  material: Material = :felt,
) {
  half = vec2(right - left, bottom - top) / 2
  @add(vec2(left, top) + half, half, corner, 0, color, material)
}

pub fn Collage.disc(edit self, center: Vec2, radius: F32, color: u32, material: Material = :felt) {
  @add(center, vec2(radius, radius), radius, 0, color, material)
}

// A line with round ends.
pub fn Collage.stroke(
  edit self,
  from: Vec2,
  to: Vec2,
  radius: F32,
  color: u32,
  material: Material = :felt,
) {
  span = to - from
  @add(
    from.mix(to, 0.5),
    vec2(span.length() / 2 + radius, radius),
    radius,
    span.y.atan2(span.x),
    color,
    material,
  )
}

// A line with square ends.
pub fn Collage.plank(
  edit self,
  from: Vec2,
  to: Vec2,
  width: F32,
  color: u32,
  material: Material = :felt,
) {
  span = to - from
  @add(
    from.mix(to, 0.5),
    vec2(span.length(), width) / 2,
    0.1,
    span.y.atan2(span.x),
    color,
    material,
  )
}

fn Collage.add(
  edit self,
  center: Vec2,
  half: Vec2,
  corner: F32,
  angle: F32,
  color: u32,
  material: Material,
) {
  if @opacity <= 0 { return }
  @patches.push(Patch {
    center: @origin + center,
    half,
    corner: min(corner, min(half.x, half.y)),
    angle,
    color: srgb(color),
    material,
    opacity: @opacity,
  })
}

// Each quad is this much larger than its patch, to leave room for a shadow.
const margin: F32 = 0.7
const shadow = srgb(0x2c1c14)
const sewing_cotton = srgb(0xfff4dc)
const graphite = srgb(0x6b6258)

pub fn Collage.draw(self, edit pass: RenderPass, pixel_size: F32) {
  pass.draw_quads(
    gpu.Buffer.of(@patches),
    :premultiplied,
    patch => Quad.rectangle(patch.center, (patch.half + margin) * 2, patch.angle),
    (pixel, patch) => patch.color_at((pixel.uv * 2 - 1) * (patch.half + margin), pixel_size)
      * patch.opacity,
  )
}

// `at` is measured from the patch's center, and turns with it. The color is premultiplied.
fn Patch.color_at(self, at: Vec2, pixel_size: F32) -> Rgba {
  fibers = (noise(at * 11 + @half * 9) + noise(vec2(at.x + at.y, at.x - at.y) * 3.1) - 1)
    * smoothstep(0.4, 0.05, pixel_size)
  outside = @distance_from(at)
  cover = smoothstep(pixel_size * 0.7, pixel_size * -0.7, outside + fibers * 0.015)
  depth = saturate(-outside / max(@corner, 0.01))
  match @material {
    :paint => @color.opaque() * cover
    :fleece => @color.opaque() * smoothstep(0, 0.8, depth * (1 + fibers))
    :pencil => {
      line =
        smoothstep(0.05 + pixel_size, 0.02, abs(outside + (noise(at * 0.4 + @half) - 0.5) * 0.25))
      (@color.opaque() * cover * (0.5 + fibers * 0.2)).mix(
        graphite.opaque(),
        line * (0.7 + fibers * 0.3) * saturate(0.2 / pixel_size),
      )
    }
    else => {
      cast = shadow.opaque() * smoothstep(0.45, -0.25, @distance_from(at - vec2(0, 0.15))) * 0.55
      cast.mix(@surface_at(at, outside, depth, fibers, pixel_size).opaque(), cover)
    }
  }
}

fn Patch.surface_at(self, at: Vec2, outside: F32, depth: F32, fibers: F32, pixel_size: F32) -> Rgb {
  if @material == :wood {
    return @color * (0.5 + sqrt(depth) * 0.6) + depth.powi(4) * 0.12
  }

  cloth = @color * (0.84 + smoothstep(0, -0.35, outside) * 0.16 + fibers * 0.09)
  if @material != :hemmed { return cloth }

  to_sides = at.abs() - @half
  along = if to_sides.x > to_sides.y { at.y } else { at.x }
  off_stitch = vec2(max(abs(fract(along) - 0.5) - 0.24, 0), outside + 0.5).length()
  cloth.mix(
    sewing_cotton,
    smoothstep(0.06 + pixel_size * 0.7, 0.03, off_stitch) * saturate(0.1 / pixel_size),
  )
}

// The distance to the patch's outline, which is negative inside it.
fn Patch.distance_from(self, at: Vec2) -> F32 {
  beyond = at.abs() - @half + @corner
  beyond.max(Vec2.zero()).length() + min(max(beyond.x, beyond.y), 0) - @corner
}
