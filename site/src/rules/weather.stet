// Showers come round by themselves, so a mailbox that nobody touches still wakes up again.
import shading { smoothstep }

pub const ticks_per_second = 60

// These are in seconds. Each spell of weather ends with its shower.
const spell_length = 100
const shower_length = 30

pub const ticks_per_spell = spell_length * ticks_per_second

fn seconds_into_spell(ticks: Int) -> F32 { F32(ticks % ticks_per_spell) / F32(ticks_per_second) }

pub fn is_raining(ticks: Int) -> Bool { sunshine(ticks) < 0.4 }

// This is 1 under a clear sky, and fades to 0 as the clouds come over.
pub fn sunshine(ticks: Int) -> F32 {
  seconds_left = F32(spell_length) - seconds_into_spell(ticks)
  1 - smoothstep(0, 7, seconds_left) * smoothstep(0, 7, F32(shower_length) - seconds_left)
}

expect sunshine(0) == 1 and sunshine(69 * 60) == 1 and sunshine(85 * 60) == 0
expect not is_raining(72 * 60) and is_raining(185 * 60) and not is_raining(199 * 60)
