// An embroidery hoop that magnifies the bus's window, so that the next rows can be read.
import gpu
import graphics { Frame, RenderPass, Texture }
import shading { Camera2d, Quad, Vec2, mix, smoothstep, vec2 }
import ./camera { Camera }
import ./cast { Cast }
import ./felt { Collage }
import ./world { World }

const beech = 0xd9ac6c
const brass = 0xdcae4e
const shown_width: F32 = 16

pub data Hoop { center: Vec2, radius: F32, subject: Vec2 }

// It opens once the bus is under way. It's above the bus, unless there's more room above the land.
pub fn Hoop.new(trip: World, eye: Camera) -> Hoop {
  var center = vec2(trip.edge() + 34, 17.4), radius: F32 = 15.6
  if eye.headroom() is some(room) {
    // The blanket needs that paper, so the hoop shrinks aside, and then drops down past the
    // needles.
    (aside, down) =
      (smoothstep(0, 0.2, eye.laid_out.amount), smoothstep(0.1, 0.4, eye.laid_out.amount))
    middle = room.top_left + room.size / 2
    center = vec2(mix(middle.x, center.x, aside), mix(middle.y, center.y, down))
    radius = mix(room.size.y / 2 - 3, radius, aside)
  }

  Hoop {
    center,
    radius: radius * smoothstep(8, 20, trip.edge()),
    subject: trip.hem() + vec2(0.7, -5.9),
  }
}

// Draws the close-up on a texture that has a pixel for each that the hoop covers.
pub fn Hoop.magnify(self, edit frame: Frame, figures: Cast, pixel_size: F32) -> Texture {
  pixels = (@radius * 2 / pixel_size / 64).to_int_clamped(0, 15) * 64 + 64
  frame.render_to_texture(pixels, pixels, shading.transparent, (edit pass) => {
    pass.camera = Camera2d {
      top_left: @subject - shown_width / 2,
      size: vec2(shown_width, shown_width),
    }

    figures.draw(edit pass, shown_width / F32(pixels))
  })
}

pub fn Hoop.draw(self, edit pass: RenderPass, close_up: Texture, pixel_size: F32) {
  @rings().draw(edit pass, pixel_size)
  pass.draw_quads(
    gpu.Buffer.of([self]),
    :alpha,
    hoop => Quad.square(hoop.center, hoop.radius),
    (pixel, hoop) => {
      inside = (1 - (pixel.uv * 2 - 1).length()) * hoop.radius
      color = pixel.sample(close_up, pixel.uv).rgb() * (0.6 + smoothstep(0, 0.8, inside) * 0.4)
      color.with_alpha(smoothstep(0, pixel_size * 1.5, inside))
    },
  )
}

fn Hoop.rings(self) -> Collage {
  var art = Collage()
  art.origin = @center
  art.opacity = smoothstep(0, 3, @radius)
  clasp = shading.direction(-0.8) * (@radius + 2.1)
  art.stroke(clasp - vec2(1.5, 1.45), clasp + vec2(1.7, 1.65), 0.3, brass, material: :wood)
  art.disc(clasp + vec2(1.9, 1.85), 0.75, brass, material: :wood)
  art.plank(clasp * 0.9, clasp * 1.04, 2.2, beech)
  art.disc(Vec2.zero(), @radius + 1.4, beech)
  art.disc(Vec2.zero(), @radius + 0.65, 0xe8c48a)
  art
}
