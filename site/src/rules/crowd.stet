// All the snails together: what they do to the heap between them, and to one another.
import random { Rng }
import ./bait
import ./geometry { mm }
import ./heap { Heap }
import ./mouth
import ./snail { Snail }

const elbow_room = 11 * mm

// Whether the heap has only been eaten, and only where one of these snails could get at it. One may
// have got at it through a hole that another has just made.
pub spec fn is_grazed(heap: Heap, before: Heap, snails: [Snail]) -> Bool {
  heap.is_worn_from(before) and every level, letter in before.letters {
    every index, cell in letter.paper.cells {
      heap.letters[level].paper.cells[index] == cell
        or any snail in snails { snail.can_eat(heap, level, index) }
    }
  }
}

pub fn tick(edit snails: [Snail], edit heap: Heap, edit rng: Rng) {
  claim is_grazed(heap, old heap, old snails)
  claim every number, before in old snails {
    not before.moisture.is_sealed or identical(snails[number], before)
  }

  for number in 0..snails.size {
    invariant is_grazed(heap, old heap, old snails)
    invariant every later in number..snails.size { identical(snails[later], (old snails)[later]) }

    spec earlier = heap
    snails[number].tick(edit heap, edit rng)
    proof stays_within_reach(heap, earlier, old snails)
  }
}

// What the snails could get at, they still can once more has been eaten.
pub proof fn stays_within_reach(heap: Heap, before: Heap, snails: [Snail]) {
  require heap.is_worn_from(before)
  claim every level, letter in before.letters {
    every index, _ in letter.paper.cells {
      every snail in snails {
        if snail.can_eat(before, level, index) { snail.can_eat(heap, level, index) }
      }
    }
  }

  prove every level, letter in before.letters {
    every index, _ in letter.paper.cells {
      every snail in snails {
        if snail.can_eat(before, level, index) { snail.can_eat(heap, level, index) }
      }
    }
  } by {
    if snail.activity is :grazing(food) { mouth.stays_in_mouth(heap, before, level, index, food) }
  }
}

// Draws the snails that are near a letter's exposed glue toward it.
pub fn lure(edit snails: [Snail], heap: Heap, level: Int) {
  claim every number, before in old snails { snails[number].has_heeded_glue(before, heap, level) }

  glue = bait.exposed_glue(heap, level)
  for edit snail in snails { snail.heed_glue(heap, level, glue) }
}

// Snails that crowd around the same food, or share a trail, keep their shells apart.
pub fn jostle(edit snails: [Snail]) {
  claim every number, before in old snails {
    snails[number].moisture == before.moisture
      and (not before.moisture.is_sealed or identical(snails[number], before))
  }

  for second in 1..snails.size {
    for first in 0..second {
      (here, there) = (snails[first].at, snails[second].at)
      if not here.is_within(elbow_room, there) { continue }
      push = (elbow_room - here.distance_squared(there).isqrt()) / 10 + 5
      snails[first].shove(here.angle_to(there), -push)
      snails[second].shove(here.angle_to(there), push)
    }
  }
}
