// The colors of each letter's layers, and the pattern on its lining.
import shading { Rgb, Vec2, abs, cos, floor, fract, noise, sin, srgb, vec2 }
import ./light { Light }

pub type Pattern = dots | stripes | scallops | flowers | marbling | trellis

// A shader paints the inside, while the cover is printed, and so has its color as in CSS.
pub data Inside { lining: Rgb, accent: Rgb, back: Rgb, pattern: Pattern }
pub data Stationery { cover: Text, inside: Inside }

const sets = [
  boxed_set("#f6ecd4", 0xd8382f, 0xffd9b0, 0xf0a43a, :dots),
  boxed_set("#f3cfc6", 0x0f8a80, 0xbdebd2, 0xf2c14e, :scallops),
  boxed_set("#cfe2ee", 0xef7d22, 0xffe3a0, 0xd4452f, :stripes),
  boxed_set("#d9b27c", 0x2857b8, 0xb9d8f5, 0x53b7c4, :flowers),
  boxed_set("#faf5ea", 0x8e3a9c, 0xf7b5c8, 0xef6f8b, :marbling),
  boxed_set("#d3e2bd", 0xd63871, 0xffdbe0, 0x7b3f98, :trellis),
  boxed_set("#f7e2a0", 0x1b7fb5, 0xd2f1ee, 0x274690, :scallops),
  boxed_set("#e0d5ee", 0xeaa812, 0xfff3c9, 0x2f9460, :flowers),
]

fn boxed_set(cover: Str, lining: u32, accent: u32, back: u32, pattern: Pattern) -> Stationery {
  inside = Inside { lining: srgb(lining), accent: srgb(accent), back: srgb(back), pattern }
  Stationery { cover, inside }
}

pub fn Stationery.new(id: Int) -> Stationery { sets[id.floor_mod(sets.size)] }

pub fn Inside.lining_at(self, at: Vec2, light: Light) -> Rgb {
  @lining.mix(@accent, light.coverage(@pattern.distance(at)) * 0.4)
}

fn Pattern.distance(self, at: Vec2) -> F32 {
  match self {
    :dots => within_brick(at, vec2(3.6, 3)).length() - 0.55
    :stripes => to_nearest_line(at.x + at.y, 4) - 0.35
    :scallops => abs((within_brick(at, vec2(6, 3)) + vec2(0, 1.5)).length() - 2.9) - 0.16
    :flowers => {
      local = within_brick(at, vec2(5.6, 4.6))
      abs(local.length() - 0.75 - 0.2 * cos(local.y.atan2(local.x) * 5)) - 0.36
    }
    :marbling => (sin(at.x * 0.9 + noise(at * 0.13) * 16) + 0.7) * 0.6
    :trellis => min(to_nearest_line(at.x + at.y, 5), to_nearest_line(at.x - at.y, 5)) - 0.2
  }
}

// Measures a place from the middle of its brick, in a wall whose courses are staggered.
fn within_brick(at: Vec2, brick: Vec2) -> Vec2 {
  course = floor(at.y / brick.y)
  ((at / brick + vec2(course * 0.5, 0)).map(fract) - 0.5) * brick
}

fn to_nearest_line(x: F32, spacing: F32) -> F32 { abs(fract(x / spacing) - 0.5) * spacing }
