// The one light that everything is drawn under. It comes from the upper left, through a hedge.
import shading { Rgb, Vec2, Vec3, noise, rgb, saturate, sin, smoothstep, vec2, vec3 }
import ../rules/geometry { floor_height, floor_width, mm }
import ./shapes { box_distance }

pub const half_floor = vec2(F32(floor_width / mm) / 2, F32(floor_height / mm) / 2)

// How far a shadow falls for each millimeter of height.
pub const shadow_offset = vec2(0.6, 0.7)

const toward_sun = vec3(-0.44, -0.51, 0.74)

// A surface that faces this way reflects the sun at the viewer.
const mirror_normal = vec3(-0.236, -0.273, 0.932)

// `sun` runs from 0 in a shower to 1 under a clear sky. `pixel` is a pixel's width in millimeters.
pub data Light { time: F32, sun: F32, pixel: F32 }

// The light that falls on a flat surface.
pub fn Light.on(self, at: Vec2) -> Rgb {
  sway = vec2(sin(@time * 0.6 + at.y * 0.02), sin(@time * 0.43 + at.x * 0.02)) * 0.09
  leaves = noise(at.rotate(vec2(0.012, 0.008)) + sway) * 0.62
    + noise(at.rotate(vec2(0.02, -0.034)) - sway * 2) * 0.38
  sunbeam = smoothstep(0.36, 0.62, leaves - at.x * 0.0003) * @sun
  sky = rgb(0.72, 0.8, 0.88).mix(rgb(0.78, 0.78, 0.79), @sun) * (1 - at.x * 0.0004)

  // Less of it reaches the foot of a wall. The left side is the doorway, which has none.
  from_wall = -box_distance(vec2(max(at.x, 0), at.y - 3), half_floor)
  (sky + rgb(0.31, 0.24, 0.11) * sunbeam) * (0.62 + 0.38 * smoothstep(-6, 26, from_wall))
}

// The color of something rounded, with a highlight if it's wet or polished.
pub fn Light.shade(self, color: Rgb, normal: Vec3, at: Vec2, gloss: F32 = 0) -> Rgb {
  (color * (0.42 + 0.8 * saturate(normal.dot(toward_sun))) + glint(normal) * gloss) * @on(at)
}

pub fn glint(normal: Vec3) -> F32 { saturate(normal.dot(mirror_normal)).powi(48) }

// How much of a pixel a shape covers, given the pixel's distance from it.
pub fn Light.coverage(self, distance: F32) -> F32 { saturate(0.5 - distance / @pixel) }
