// An embroidery hoop above the bus, which magnifies the window so that the next rows can be read.
import gpu
import graphics { Frame, RenderPass, Texture }
import shading { Camera2d, Quad, Vec2, smoothstep, vec2 }
import ./cast { Cast }
import ./felt { Collage }
import ./world { World }

const beech = 0xd9ac6c
const brass = 0xdcae4e
const shown_width: F32 = 16

pub data Hoop { center: Vec2, radius: F32, subject: Vec2 }

// It opens once the bus is under way.
pub fn Hoop.new(trip: World) -> Hoop {
  Hoop {
    center: vec2(trip.edge() + 34, 17.4),
    radius: 15.6 * smoothstep(8, 20, trip.edge()),
    subject: trip.hem() + vec2(0.7, -5.9),
  }
}

// Draws the close-up on a texture that has a pixel for each that the hoop covers.
pub fn Hoop.magnify(self, edit frame: Frame, figures: Cast, pixel_size: F32) -> Texture {
  pixels = (@radius * 2 / pixel_size / 64).to_int_clamped(0, 15) * 64 + 64
  frame.render_to_texture(pixels, pixels, shading.transparent, (edit pass) => {
    pass.camera = Camera2d {
      top_left: @subject - shown_width / 2,
      size: vec2(shown_width, shown_width),
    }

    figures.draw(edit pass, shown_width / F32(pixels))
  })
}

pub fn Hoop.draw(self, edit pass: RenderPass, close_up: Texture, pixel_size: F32) {
  @rings().draw(edit pass, pixel_size)
  pass.draw_quads(
    gpu.Buffer.of([self]),
    :alpha,
    hoop => Quad.square(hoop.center, hoop.radius),
    (pixel, hoop) => {
      inside = (1 - (pixel.uv * 2 - 1).length()) * hoop.radius
      color = pixel.sample(close_up, pixel.uv).rgb() * (0.6 + smoothstep(0, 0.8, inside) * 0.4)
      color.with_alpha(smoothstep(0, pixel_size * 1.5, inside))
    },
  )
}

fn Hoop.rings(self) -> Collage {
  var art = Collage()
  art.origin = @center
  art.opacity = smoothstep(0, 3, @radius)
  clasp = shading.direction(-0.8) * (@radius + 2.1)
  art.stroke(clasp - vec2(1.5, 1.45), clasp + vec2(1.7, 1.65), 0.3, brass, material: :wood)
  art.disc(clasp + vec2(1.9, 1.85), 0.75, brass, material: :wood)
  art.plank(clasp * 0.9, clasp * 1.04, 2.2, beech)
  art.disc(Vec2.zero(), @radius + 1.4, beech)
  art.disc(Vec2.zero(), @radius + 0.65, 0xe8c48a)
  art
}
