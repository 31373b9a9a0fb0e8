// Chooses the part of the world that the window shows.
import shading { Camera2d, vec2 }
import ./layout { land_height }

// The view that rides along with the needles, which are at `edge`.
pub fn riding(edge: F32, aspect: F32) -> Camera2d {
  height = max(land_height + 4, 92 / aspect)
  size = vec2(height * aspect, height)
  Camera2d { top_left: vec2(edge + 58 - size.x, (land_height - height) / 2), size }
}
