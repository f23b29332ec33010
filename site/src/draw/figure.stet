// A snail as it's drawn. The rules move it a stride at a time, and its figure glides after.
import math { pi, tau }
import shading { Rgb, Vec2, exp, mix, modulo, random, srgb }
import ../rules/snail { Snail }
import ../rules/water

// A figure may fall this many millimeters behind, so one that's carried off keeps to its letter.
const most_lag: F32 = 3

// Each is a shell's own color, and then that of its bands.
const shell_colors: [(u32, u32); 6] = [
  (0xf5c93c, 0x4a2410),
  (0xe9865a, 0x6b2a16),
  (0xf6e3b0, 0x5a3016),
  (0xb9772f, 0x38200f),
  (0xf2b236, 0xc9701c),
  (0x96502b, 0xf0cf8e),
]

// Head, shell and tail turn at different speeds, which bends the body. `outside`, `seal`, `grazing`
// and `water` run from 0 to 1. `quirk` is a random number that sets this snail apart.
pub data Figure {
  at: Vec2,
  head_angle: F32,
  shell_angle: F32,
  tail_angle: F32,
  size: F32,
  quirk: F32,
  shell: Rgb,
  bands: Rgb,
  outside: F32 = 1,
  seal: F32 = 0,
  grazing: F32 = 0,
  water: F32 = 1,
}

pub fn Figure.new(number: Int, snail: Snail) -> Figure {
  (shell, bands) = shell_colors[number % shell_colors.size]
  Figure {
    at: snail.at.to_mm(),
    head_angle: snail.heading,
    shell_angle: snail.heading,
    tail_angle: snail.heading,
    size: 0.8 + random(number + 500) * 0.32,
    quirk: random(number + 900),
    shell: srgb(shell),
    bands: srgb(bands),
    outside: one_if(not snail.moisture.is_sealed),
    seal: one_if(snail.moisture.is_sealed),
  }
}

pub fn Figure.follow(edit self, snail: Snail, seconds: F32) {
  lag = (@at - snail.at.to_mm()) * (1 - eased(2.6, seconds))
  @at = snail.at.to_mm() + lag.normalize_or_zero() * min(lag.length(), most_lag)

  @head_angle = turned(@head_angle, snail.heading, eased(3, seconds))
  @shell_angle = turned(@shell_angle, @head_angle, eased(2.6, seconds))
  @tail_angle = turned(@tail_angle, @shell_angle, eased(1.8, seconds))

  is_sealed = snail.moisture.is_sealed
  @outside = mix(@outside, one_if(not is_sealed), eased(1.4, seconds))
  @seal = mix(@seal, one_if(is_sealed and @outside < 0.3), eased(2, seconds))
  @grazing = mix(@grazing, one_if(snail.activity is :grazing(_)), eased(3, seconds))
  @water = F32(snail.moisture.level) / F32(water.full)
}

// The share of a gap that closes in this time, whatever the frame rate.
fn eased(speed: F32, seconds: F32) -> F32 { 1 - exp(-speed * seconds) }

fn one_if(condition: Bool) -> F32 {
  if condition { 1 } else { 0 }
}

// Turns part of the way from one angle to another, by the shorter way round.
fn turned(from: F32, to: F32, share: F32) -> F32 {
  to - (modulo(to - from + pi, tau) - pi) * (1 - share)
}

expect turned(3, -3, 0.5).abs().is_near(pi, 0.001)
