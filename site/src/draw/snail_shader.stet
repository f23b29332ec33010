// Cuts a snail out of its quad. Places are measured from the middle of its foot, in millimeters of
// a snail of ordinary size. Colors are premultiplied.
import math { tau }
import shading {
  Quad, Rgb, Rgba, Vec2, abs, black, direction, exp, fract, ln, mix, noise, saturate, sin,
  smoothstep, srgb, vec2,
}
import ./figure { Figure }
import ./light { Light, shadow_offset }
import ./shapes { dome, over }

const plump_skin = srgb(0xb9a48c)
const parched_skin = srgb(0x8a6e55)
const dark_skin = srgb(0x40342e)
const chalk = srgb(0xfffdf4)

const shell_radius: F32 = 6

// Each whorl is this much as wide as the one around it.
const taper: F32 = 0.56

pub fn quad(snail: Figure) -> Quad { Quad.square(snail.at, 15 * snail.size) }

pub fn body_color(snail: Figure, place: Vec2, light: Light) -> Rgba {
  at = (place - snail.at) / snail.size
  flesh = nearest_flesh(snail, at, light.time)
  shadow = smoothstep(0.9, -0.7, nearest_flesh(snail, at - shadow_offset, light.time).distance())
  slope = flesh.offset / flesh.radius
  wrinkles = noise(at.rotate(direction(-snail.head_angle)) * vec2(1.6, 3)) - 0.5

  // The back and the feelers are darker than the skirt of the foot.
  darkness =
    max(smoothstep(0.7, 0, slope.length()) * 0.55, smoothstep(0.9, 0.4, flesh.radius) * 0.9)
  skin = parched_skin.mix(plump_skin, snail.water).mix(dark_skin, darkness) * (1 + wrinkles * 0.35)
  lit = light.shade(skin, dome(slope * 0.8 + wrinkles * 0.25), place, gloss: snail.water * 0.45)
  over(lit, light.coverage(flesh.distance() * snail.size), black.with_alpha(shadow * 0.4))
}

// A place's offset from the center line of a limb, and the limb's radius there.
data Flesh { offset: Vec2, radius: F32 }

fn Flesh.distance(self) -> F32 { @offset.length() - @radius }

fn Flesh.or_nearer(self, other: Flesh) -> Flesh {
  if other.distance() < @distance() { other } else { self }
}

fn limb(at: Vec2, from: Vec2, to: Vec2, from_radius: F32, to_radius: F32) -> Flesh {
  along = saturate((at - from).dot(to - from) / ((to - from).length_squared() + 0.001))
  Flesh { offset: at - from.mix(to, along), radius: mix(from_radius, to_radius, along * along) }
}

fn nearest_flesh(snail: Figure, at: Vec2, time: F32) -> Flesh {
  beat = time + snail.quirk * 40
  facing = snail.head_angle + sin(beat * 5) * 0.13 * snail.grazing
  head = direction(facing) * ((7.4 - snail.grazing + sin(beat * 2.4) * 0.4) * snail.outside)
  tail = direction(snail.tail_angle) * ((-9 + sin(beat * 2.4 - 1) * 0.5) * snail.outside)
  var flesh = limb(at, Vec2.zero(), head, 2.5, 1.7).or_nearer(limb(at, Vec2.zero(), tail, 2.6, 0.5))

  // The feelers are the first thing to be drawn in, and the last to come out.
  stretch = smoothstep(0.6, 1, snail.outside)
  for index in 0..2 {
    side = F32(index) * 2 - 1
    wave = side * (0.5 + snail.grazing * 0.3) + sin(beat * (1.7 + side * 0.4)) * 0.22
    eye = head + direction(facing + wave) * ((5 - snail.grazing) * stretch)
    lip = head + direction(facing + side * 1.25) * (2.5 * stretch)
    flesh = flesh.or_nearer(limb(at, head, eye, 0.5, 0.25))
    flesh = flesh.or_nearer(Flesh { offset: at - eye, radius: 0.5 })
    flesh = flesh.or_nearer(limb(at, head, lip, 0.5, 0.28))
  }

  flesh
}

pub fn shell_color(snail: Figure, place: Vec2, light: Light) -> Rgba {
  at = (place - snail.at) / snail.size
  shadow = black.with_alpha(smoothstep(6.4, 3, (at - shadow_offset * 2.2).length()) * 0.55)

  // A sealed snail is cemented down by a ring of dried slime.
  crust = at.length() - (5.3 + noise(at * 0.9) * 0.8) * snail.seal
  ground = over(chalk * light.on(place), light.coverage(crust) * snail.seal * 0.7, shadow)

  sideways = direction(snail.shell_angle - tau / 4)
  whorl = whorl_at(at.rotate(vec2(sideways.x, -sideways.y)) / shell_radius + vec2(0.12, -0.1))
  normal = dome(whorl.slope.rotate(sideways))
  lit = light.shade(markings(snail, whorl), normal, place, gloss: 0.6 - snail.seal * 0.55)
  over(lit, light.coverage(whorl.distance * shell_radius * snail.size), ground)
}

// `across` runs from 0 at a whorl's inner edge to 1 at its outer one, and `around` counts turns.
// `mouth` is 1 over the shell's opening.
data Whorl { distance: F32, across: F32, around: F32, mouth: F32, slope: Vec2 }

// The shell is a spiral of radius 1, which ends on the x axis with its mouth facing along y.
fn whorl_at(at: Vec2) -> Whorl {
  radius = max(at.length(), 0.03)
  around = fract(at.y.atan2(at.x) / tau)
  outside = radius - exp(ln(taper) * (1 - around))
  from_mouth = (at - vec2((1 + taper) / 2 - 0.03, 0)) / vec2(0.25, 0.2)
  mouth = smoothstep(1.2, 1, from_mouth.length())
  if outside > 0 and mouth > 0 {
    distance = min(outside, (from_mouth.length() - 1) * 0.2)
    return Whorl {
      distance,
      across: 0.5 + from_mouth.x / 2,
      around: 1,
      mouth,
      slope: at * 0.4 + from_mouth * 0.5,
    }
  }

  across = if outside > 0 { 1 } else { fract(-ln(radius) / ln(taper) - around) }
  slope = at * 0.4 + at / radius * (across - 0.42)
  Whorl { distance: outside - mouth, across, around, mouth, slope }
}

fn markings(snail: Figure, whorl: Whorl) -> Rgb {
  band = smoothstep(0.1, 0.6, sin((whorl.across - 0.55) * (8 + snail.quirk * 9) + tau / 4))
  ridges = 1 + sin(whorl.around * tau * 31 + whorl.across * 5) * 0.05
  seam = 1 - 0.7 * smoothstep(0.36, 0.5, abs(whorl.across - 0.5))
  color = snail.shell.mix(snail.bands, band * 0.9) * ridges
  (color.mix(chalk, snail.seal * 0.22) * seam).mix(chalk, whorl.mouth * snail.seal)
}
