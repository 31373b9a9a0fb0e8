// The squared paper of a knitting chart, which is all there is where nothing has been knitted yet.
import graphics { RenderPass }
import shading { Rgb, Vec2, abs, fract, noise, smoothstep, srgb, vec2 }
import ./course { road_bottom, road_top }

const sheet = srgb(0xf3ebd8)
const ruling = srgb(0x9fb8bd)
const graphite = srgb(0x6b6258)

// `road` is how clearly the road is pencilled in, from 0 to 1.
pub fn draw(edit pass: RenderPass, pixel_size: F32, road: F32) {
  pass.fill(pixel => color_at(pixel.position_2d(), pixel_size, road))
}

fn color_at(at: Vec2, pixel_size: F32, road: F32) -> Rgb {
  grain = noise(at / max(pixel_size * 1.7, 0.2)) * 0.04 + noise(at * 0.04) * 0.05
  squares = grid(at, 2, pixel_size) * 0.22 + grid(at, 20, pixel_size) * 0.3
  kerbs = pencil_line(at, F32(road_top), pixel_size) + pencil_line(at, F32(road_bottom), pixel_size)
  sheet.mix(ruling, squares).mix(graphite, kerbs * road) * (1.02 - grain)
}

// A grid fades out when its lines get too close together to tell apart.
fn grid(at: Vec2, spacing: F32, pixel_size: F32) -> F32 {
  to_line = ((at / spacing + 0.5).map(fract) - 0.5).abs() * spacing
  smoothstep(pixel_size * 1.1, 0, min(to_line.x, to_line.y))
    * smoothstep(4, 10, spacing / pixel_size)
}

fn pencil_line(at: Vec2, y: F32, pixel_size: F32) -> F32 {
  wobble = (noise(vec2(at.x * 0.12, y)) - 0.5) * 0.4
  pressure = noise(vec2(at.x * 0.5, y)) * 0.45 + 0.4
  smoothstep(0.08 + pixel_size, 0.03, abs(at.y - y - wobble)) * pressure
}
