// Marks a letter that's ready to keep, with a gold ribbon round its edge.
import gpu
import graphics { RenderPass }
import shading { Quad, Rgba, Vec2, abs, sin, smoothstep, srgb }
import ../rules/heap { Letter }
import ./light { Light }
import ./shapes { box_distance, over }

const gold = srgb(0xffc61a)
const gleam = srgb(0xfff6c8)
const hem = srgb(0x3a1c00)

// The ribbon lies in the heap with its letter. Its stitches go over the whole heap, so that they
// show where the letter is buried.
pub type Part = ribbon | stitches

pub fn draw(edit pass: RenderPass, letter: Letter, part: Part, light: Light) {
  size = letter.size()
  with_glow = size + 24
  pass.draw_quads(
    gpu.Buffer.of([Quad.rectangle(letter.pose.center.to_mm(), with_glow, letter.pose.angle())]),
    :premultiplied,
    quad => quad,
    (pixel, _) => color_at((pixel.uv - 0.5) * with_glow, size, part, light),
  )
}

fn color_at(local: Vec2, size: Vec2, part: Part, light: Light) -> Rgba {
  from_edge = abs(box_distance(local, size / 2, corner: 2))
  along = local.x + local.y
  (distance, glow) = match part {
    :ribbon => (from_edge - 2.2, smoothstep(11, 0, from_edge) * 0.5)
    :stitches => (max(from_edge - 0.6, sin(along * 0.9) - 0.2), F32(0))
  }

  color = if part == :ribbon {
    gold.mix(gleam, smoothstep(0.8, 1, sin(along * 0.04 - light.time * 2)))
  } else {
    gleam
  }

  hemmed = over(hem, light.coverage(distance - 0.45), (gold * glow).with_alpha(glow))
  over(color, light.coverage(distance), hemmed)
}
