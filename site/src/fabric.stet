// What knitting looks like up close, for the shaders of both the land and the sweater. Places are
// measured in stitches. The work grows along x, and y runs along the needle.
import shading {
  Rgb, Vec2, abs, floor, fract, mix, noise, saturate, sign, sin, smoothstep, sqrt, vec2,
}

// A point on the fabric. `stitch` is the one that it's part of, and `height` runs from 0 in the
// gaps to 1 on top of the yarn. `light` is how brightly it's lit.
pub data Loop { stitch: Vec2, height: F32, light: F32 }

const average_light: F32 = 0.94

// The two legs of a knit stitch lean apart, so that each V nests in the one before it.
pub fn knit_loop(at: Vec2) -> Loop {
  from_middle = fract(at.y) - 0.5
  across = abs(from_middle) * 4 - 1
  leaning = at.x - across * 0.45
  along = fract(leaning) * 2 - 1
  height = saturate(1 - along * along * 0.72 - across * across * 0.55)
  facing = -along * 0.1 - sign(from_middle) * (across - along) * 0.07
  plies = sin(across * 7.5 + along * 3.5) * 0.055
  Loop {
    stitch: vec2(floor(leaning), floor(at.y)),
    height,
    light: 0.48 + height * (0.76 + facing + plies),
  }
}

pub fn purl_loop(at: Vec2) -> Loop {
  offset = at.map(fract) * 2 - 1
  height = sqrt(saturate(1 - offset.length_squared() * 0.62))
  facing = -offset.x * 0.1 - offset.y * 0.16
  plies = sin(offset.x * 5 + offset.y * 6) * 0.05
  Loop { stitch: at.map(floor), height, light: 0.36 + height * (0.76 + facing + plies) }
}

// The color of wool at this point. Once a pixel covers most of a stitch the detail is left out,
// since it would only shimmer.
pub fn Loop.shade(self, color: Rgb, at: Vec2, pixel_size: F32) -> Rgb {
  heathering = noise(@stitch * vec2(7.3, 3.1)) * 0.14 + 0.93
  fuzz = noise(vec2(at.x * 5 + at.y * 9, at.y * 7 - at.x * 3)) * 0.14 + 0.93
  light = mix(average_light, @light * fuzz * heathering, smoothstep(0.6, 0.12, pixel_size))

  // Light that bounces between the fibers deepens their color, so the gaps aren't gray.
  color.mix(color * color.map(sqrt), saturate(1 - light)) * light
}

// No hand keeps an even tension, so the rows wander a little.
pub fn hand_knitted(at: Vec2) -> Vec2 {
  at + vec2(
    sin(at.y * 0.37 + sin(at.x * 0.11) * 3) * 0.1,
    (noise(at * vec2(0.11, 0.07)) - 0.5) * 0.45,
  )
}
