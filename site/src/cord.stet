// Draws loose yarn, as short straight pieces with the twist of its plies.
import gpu
import graphics { RenderPass }
import shading { Quad, Rgb, Rgba, Vec2, clamp, noise, sin, smoothstep, srgb, vec2 }

// `twist` is how far along the yarn the piece begins, so that its plies carry on from the last.
pub data Piece { from: Vec2, to: Vec2, color: Rgb, radius: F32, twist: F32 = 0 }

const shadow = srgb(0x2c1c14)
const shadow_offset = vec2(0.05, 0.16)

pub fn draw(edit pass: RenderPass, pieces: gpu.Buffer<Piece>, pixel_size: F32) {
  pass.draw_quads(
    pieces,
    :alpha,
    piece => piece.quad(pixel_size),
    (pixel, piece) => {
      outside = piece.distance_from(pixel.position_2d() - shadow_offset)
      shadow.with_alpha(smoothstep(0.25, -0.15, outside) * 0.3)
    },
  )
  pass.draw_quads(
    pieces,
    :alpha,
    piece => piece.quad(pixel_size),
    (pixel, piece) => piece.color_at(pixel.position_2d(), pixel_size),
  )
}

fn Piece.quad(self, pixel_size: F32) -> Quad { Quad.stroke(@from, @to, @radius + 0.4 + pixel_size) }

fn Piece.distance_from(self, at: Vec2) -> F32 {
  heading = (@to - @from).normalize_or_zero()
  along = clamp((at - @from).dot(heading), 0, (@to - @from).length())
  (at - @from - heading * along).length() - @radius
}

fn Piece.color_at(self, at: Vec2, pixel_size: F32) -> Rgba {
  heading = (@to - @from).normalize_or_zero()
  along = @twist + (at - @from).dot(heading)
  across = clamp(heading.cross(at - @from) / @radius, -1, 1)
  plies = sin(along * 8 + across * 2.6) * smoothstep(0.35, 0.1, pixel_size)
  fuzz = noise(vec2(along * 14, across * 5)) - 0.5
  outside = @distance_from(at) - (plies * 0.08 + fuzz * 0.15) * @radius
  light = 1.15 - across * across * 0.62 + plies * 0.2 + fuzz * 0.12
  (@color * light).with_alpha(smoothstep(pixel_size, -pixel_size * 0.4, outside))
}
