// How slime and damp look. They're drawn from the same levels that set the cost of a stride.
import graphics { Texture }
import shading { Rgb, Vec2, abs, cos, noise, rgb, sin, smoothstep, vec2 }
import ../rules/film { Film, least_damp, least_fresh, least_stale, patch_size }
import ../rules/geometry { mm }
import ./light { Light }
import ./textures

const fresh = F32(least_fresh) / 255
const stale = F32(least_stale) / 255
const damp = F32(least_damp) / 255

// `levels` has the slime in red, and the damp in green.
pub type Sheen { levels: Texture, size: Vec2 }

pub fn Sheen.new(film: Film) -> Sheen {
  pixels = List.filled_by(film.slime.size, k => u32(film.slime[k]) | (u32(film.damp[k]) << 8))
  size = vec2(F32(film.columns), F32(film.rows)) * (F32(patch_size) / F32(mm))
  Sheen { levels: textures.from_grid(pixels, film.columns), size }
}

fn Sheen.levels_at(self, local: Vec2) -> Vec2 {
  textures.blurred(@levels, local / @size + 0.5, vec2(0.45, 0.45) / @size).rg()
}

// The color of a surface once its damp and slime are on it.
pub fn Sheen.coat(self, surface: Rgb, local: Vec2, shadow_fall: Vec2, light: Light) -> Rgb {
  levels = @levels_at(local)
  soaked = stained(surface, levels.y, local)
  if levels.x < stale / 2 { return soaked }

  facing_light = levels.x - @levels_at(local - shadow_fall * 0.7).x
  slimed(soaked, levels.x, facing_light, local, light)
}

// Damp deepens a color, and leaves a tide line where it ends.
fn stained(surface: Rgb, level: F32, local: Vec2) -> Rgb {
  if level <= 0 { return surface }

  ragged = level * (0.8 + 0.4 * noise(local * 0.5))
  soaked = smoothstep(damp - 0.06, damp + 0.04, ragged) * (0.4 + level * 0.6)
  tide_line = smoothstep(0.07, 0, abs(ragged - damp)) * 0.07
  surface * (rgb(1, 1, 1).mix(surface * 0.4 + rgb(0.36, 0.42, 0.48), soaked) - tide_line)
}

// Fresh slime is a wet ribbon with the colors of a pearl. It dries to a faint silver glitter.
fn slimed(surface: Rgb, level: F32, facing_light: F32, local: Vec2, light: Light) -> Rgb {
  specks = noise(local.rotate(vec2(1.5, 0.9)))
  glitter =
    smoothstep(0.78, 0.95, specks) * (0.5 + 0.5 * sin(light.time * 2 + local.x + local.y * 2))
  silver = rgb(0.92, 0.96, 1) + glitter * 1.5
  dried = surface.mix(silver, smoothstep(stale / 2, fresh, level) * (0.025 + surface.g * 0.35))

  hue = noise(local * 0.06) * 7 + level * 2.5 + light.time * 0.25
  pearl = rgb(0.56, 0.76, 0.86) + rgb(cos(hue) * 0.15, cos(hue + 2.6) * 0.09, cos(hue - 0.9) * 0.1)
  rim = 1 - 0.25 * smoothstep(fresh + 0.12, fresh - 0.04, level) + facing_light * 0.6
  shine = smoothstep(0.08, 0.17, facing_light) * smoothstep(fresh, fresh + 0.16, level)
  wet = (surface * 0.87 + 0.1) * pearl * rim + shine * (0.16 + specks * 0.36) + glitter * 0.3
  dried.mix(wet, smoothstep(fresh - 0.08, fresh, level))
}
