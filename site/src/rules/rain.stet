// Raindrops. Each one falls, wets what it lands on, and lies there until it's drunk or has dried.
import random { Rng }
import ./geometry { Point, mm }
import ./heap { Heap, has_same_paper }
import ./smell
import ./snail { Snail }
import ./water { Amount }

// This is in ticks.
pub const fall_time = 20

const sip = 45
const evaporation = 3

// It's thrown `from` one place, and lands `at` another. It `is_slipped_under` if the letter in the
// viewer's hand has been slid beneath it.
pub data Drop {
  from: Point,
  at: Point,
  water: Amount,
  age: Int = 0,
  is_slipped_under: Bool = false,
}

pub fn Drop.has_landed(self) -> Bool { @age >= fall_time }

pub fn Drop.radius(self) -> Int { @water.isqrt() * 15 }

// The more water there is, the farther the smell of what it has wetted carries.
pub fn Drop.splash(self, edit heap: Heap, edit snails: [Snail], edit rng: Rng) {
  claim has_same_paper(heap, old heap)
  claim every number, before in old snails {
    snails[number].at == before.at and snails[number].moisture == before.moisture
  }

  heap.spill(@at, :water(@radius() * 2 + 2 * mm))
  food = smell.next_mouthful(heap, @at, edit rng) else return
  for edit snail in snails {
    if snail.at.is_within(@water * mm / 10, food) { snail.tempt(heap, food) }
  }
}

// Gives each snail that's touching the drop a sip, and the air a little too. A drop that's shared
// may wake nobody, so the nearest sleeper has it to itself until it's awake.
pub fn Drop.share(edit self, edit snails: [Snail]) {
  spec before = old @water + (old snails).sum(snail => snail.moisture.level)
  claim before - evaporation <= @water + snails.sum(snail => snail.moisture.level) <= before
  claim every number, snail in old snails { snails[number].has_rested(snail) }

  sleeper = @nearest_sleeper(snails)
  for number, edit snail in snails {
    if @touches(snail) and (sleeper is none or sleeper == number) { @give_sip(edit snail) }
  }

  @water -= min(@water, evaporation)
}

fn Drop.touches(self, snail: Snail) -> Bool { snail.at.is_within(@radius() + 7 * mm, @at) }

fn Drop.nearest_sleeper(self, snails: [Snail]) -> Int? {
  List
    .filled_by(snails.size, number => number)
    .filter(number => snails[number].moisture.is_sealed and @touches(snails[number]))
    .min_by(number => snails[number].at.distance_squared(@at))
}

fn Drop.give_sip(edit self, edit snail: Snail) {
  claim @water + snail.moisture.level == old @water + old snail.moisture.level

  @water -= snail.drink(min(@water, sip))
}
