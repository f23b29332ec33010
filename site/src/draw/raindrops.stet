// Draws each raindrop as it falls, splashes, and lies in a bead.
import gpu
import graphics { RenderPass }
import shading {
  Quad, Rgba, Vec2, abs, black, exp, floor, fract, noise, rgb, saturate, sin, smoothstep, vec2,
  white,
}
import ../rules/geometry { mm }
import ../rules/rain { Drop, fall_time }
import ../rules/weather { ticks_per_second }
import ./light { Light, glint, shadow_offset }
import ./shapes { dome, over }

const splash_seconds: F32 = 0.5

// `height` falls from 1 to 0, and then `landed` counts the seconds.
data Bead { at: Vec2, radius: F32, height: F32, landed: F32 }

fn Bead.new(drop: Drop) -> Bead {
  fallen = saturate(F32(drop.age) / F32(fall_time))
  height = 1 - fallen * fallen
  Bead {
    at: drop.from.to_mm().mix(drop.at.to_mm(), fallen),
    radius: F32(max(drop.radius(), 1)) / F32(mm) * (1 + height * 0.9),
    height,
    landed: F32(max(drop.age - fall_time, 0)) / F32(ticks_per_second),
  }
}

pub fn draw(edit pass: RenderPass, drops: [Drop], light: Light) {
  pass.draw_quads(
    gpu.Buffer.of(drops.map(Bead.new)),
    :premultiplied,
    bead => Quad.square(bead.at, bead.radius * 4),
    (pixel, bead) => bead.color_at(pixel.position_2d(), light),
  )
}

// Streaks of fine rain, which thin out toward the back of the mailbox.
pub fn draw_shower(edit pass: RenderPass, light: Light) {
  if light.sun >= 1 { return }
  pass.fill_with_alpha(:alpha, pixel => {
    at = pixel.position_2d().rotate(vec2(0.92, -0.39))
    lane = floor(at.y / 2.5)
    along = fract(at.x / 380 - light.time * 1.1 + noise(vec2(lane, 0)) * 37)
    streak = smoothstep(0.92, 1, along) * smoothstep(0.2, 0, abs(fract(at.y / 2.5) - 0.5))
    rgb(0.8, 0.9, 1).with_alpha(streak * (1 - light.sun) * 0.4 * smoothstep(330, -250, at.x))
  })
}

fn Bead.color_at(self, place: Vec2, light: Light) -> Rgba {
  outward = (place - @at).normalize_or_zero()
  wobble = sin(@landed * 26) * exp(@landed * -5) * 0.3 * (outward.x * outward.x - 0.3)
  lumps = (noise(outward * 0.9 + @at) - 0.5) * 0.22 * smoothstep(0, 0.1, @landed)
  at = (place - @at) / (@radius * (1 + wobble + lumps))

  shadow = smoothstep(1.2, 0.7, (at - shadow_offset * (0.4 + @height * 2)).length())
  ground = over(white, @splash_at(at), black.with_alpha(shadow * (0.42 - @height * 0.3)))
  inside = light.coverage((at.length() - 1) * @radius)
  ground.mix(lens(at), inside) * smoothstep(1, 0.85, @height)
}

// A ring of spray runs outward, and breaks up as it goes.
fn Bead.splash_at(self, at: Vec2) -> F32 {
  if @height > 0 or @landed > splash_seconds { return 0 }
  spent = @landed / splash_seconds
  ring = smoothstep(0.2, 0.04, abs(at.length() - 1 - spent.sqrt() * 2.1))
  ring * (1 - spent) * smoothstep(spent - 0.2, spent + 0.1, noise(at.normalize_or_zero() * 5 + @at))
}

// A bead is dark on the side that faces the light, and focuses that light on its far side.
fn lens(at: Vec2) -> Rgba {
  far_side = at.dot(shadow_offset)
  rim = smoothstep(0.45, 1.05, at.length()) * (0.55 - far_side * 0.3)
  focus = smoothstep(0.2, 0.75, far_side) * smoothstep(0.98, 0.75, at.length())
  water = over(rgb(0.03, 0.1, 0.17), rim, rgb(0.25, 0.55, 0.85).opaque() * 0.32)
  over(white, saturate(focus * 0.6 + smoothstep(0.25, 0.55, glint(dome(at * 0.8)))), water)
}
