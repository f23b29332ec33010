// Formulas that several shaders share. A distance is negative inside its shape.
import shading { Rgb, Rgba, Vec2, Vec3, noise, saturate, sqrt, vec2 }

pub fn box_distance(at: Vec2, half_size: Vec2, corner: F32 = 0) -> F32 {
  beyond = at.abs() - half_size + corner
  beyond.max(Vec2.zero()).length() + min(max(beyond.x, beyond.y), 0) - corner
}

// Noise at three scales, each turned so that their grids don't line up.
pub fn mottle(at: Vec2) -> F32 {
  noise(at) * 0.55
    + noise(at.rotate(vec2(1.9, 1.3))) * 0.3
    + noise(at.rotate(vec2(-2.2, 5.1))) * 0.15
}
