// The ivy that has climbed the closed end of the mailbox.
import gpu
import graphics { RenderPass }
import shading {
  Quad, Rgb, Rgba, Vec2, abs, black, direction, fract, noise, random, sin, smoothstep, srgb, vec2,
}
import ./light { Light, half_floor, shadow_offset }
import ./shapes { dome, over }

const leaf_count = 150

const old_green = srgb(0x143a22)
const young_green = srgb(0x5f9638)
const vein_green = srgb(0xc4d98f)

// The angle between one lobe of a leaf and the next.
const lobe: F32 = 1.05

pub data Leaf { at: Vec2, size: F32, angle: F32, color: Rgb }

// The first leaves are dark and far out in the hedge, and the last are bright and lie on the wall.
pub fn grow() -> gpu.Buffer<Leaf> {
  gpu.Buffer.of(List.filled_by(leaf_count, k => {
    nearness = F32(k) / F32(leaf_count)
    y = (fract(F32(k) * 0.618) * 2 - 1) * 150
    round_corner = smoothstep(112, 140, abs(y)) * random(k + 400) * 70
    x = half_floor.x + 9 + (1 - nearness).powi(2) * 80 + random(k) * 12 - round_corner
    Leaf {
      at: vec2(x, y),
      size: 10 + random(k + 200) * 6 + (1 - nearness) * 8,
      angle: random(k + 600) * 5 - 0.5,
      color: old_green.mix(young_green, nearness.powi(2) * random(k + 800))
        * (0.4 + nearness * 0.8),
    }
  }))
}

pub fn draw(edit pass: RenderPass, leaves: gpu.Buffer<Leaf>, light: Light) {
  pass.draw_quads(
    leaves,
    :premultiplied,
    leaf => Quad.square(leaf.at, leaf.size * 1.3),
    (pixel, leaf) => leaf.color_at(pixel.position_2d(), light),
  )
}

fn Leaf.color_at(self, place: Vec2, light: Light) -> Rgba {
  offset = (place - @at) / @size
  sway = sin(light.time * 1.1 + @at.y * 0.05) * 0.06
    + sin(light.time * 6 + @size * 9) * 0.04 * (1 - light.sun)
  unturn = direction(sway - @angle)
  at = offset.rotate(unturn)
  shadow = smoothstep(0.12, -0.15, outline((offset - shadow_offset * 0.16).rotate(unturn)))

  from_vein = from_midrib(at) * at.length()
  vein = smoothstep(0.035, 0, abs(from_vein)) * (1 - at.length()) * @color.g * 4
  color = @color.mix(vein_green, vein) * (0.85 + noise(at * 4 + @at) * 0.3 + from_vein * 0.9)
  lit = light.shade(color, dome(offset * 0.5), place, gloss: 0.025)
  over(lit, light.coverage(outline(at) * @size), black.with_alpha(shadow * 0.55))
}

// The angle from the middle of the nearest lobe.
fn from_midrib(at: Vec2) -> F32 { (fract(at.y.atan2(at.x) / lobe + 0.5) - 0.5) * lobe }

// The distance from a leaf of size 1, whose longest lobe points along x.
fn outline(at: Vec2) -> F32 {
  point = (1 - abs(from_midrib(at)) / lobe * 2).powi(2)
  at.length() - (0.66 + point * 0.34) * (1 - at.y.atan2(at.x).powi(2) * 0.075)
}
