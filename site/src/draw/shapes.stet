// Formulas that several shaders share. A distance is negative inside its shape.
import shading { Rgb, Rgba, Vec2, Vec3, noise, sqrt, vec2 }

pub fn box_distance(at: Vec2, half_size: Vec2, corner: F32 = 0) -> F32 {
  beyond = at.abs() - half_size + corner
  beyond.max(Vec2.zero()).length() + min(max(beyond.x, beyond.y), 0) - corner
}

// Noise at three scales, each turned so that their grids don't line up.
pub fn mottle(at: Vec2) -> F32 {
  noise(at) * 0.55
    + noise(at.rotate(vec2(1.9, 1.3))) * 0.3
    + noise(at.rotate(vec2(-2.2, 5.1))) * 0.15
}

// The normal of a ball of radius 1, at this offset from its middle.
pub fn dome(offset: Vec2) -> Vec3 {
  Vec3.of(offset, sqrt(max(1 - offset.length_squared(), 0.01))).normalize_or_zero()
}

// Lays a color over a premultiplied one.
pub fn over(color: Rgb, alpha: F32, under: Rgba) -> Rgba { under.mix(color.opaque(), alpha) }
