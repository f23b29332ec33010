// How a snail decides what to eat next.
import math { tau }
import random { Rng }
import ./geometry { Point, gap, mm }
import ./heap { Heap }
import ./route { wall_margin }

const sniffs = 36
const nearest_sniff = 35 * mm
const farthest_sniff = 115 * mm
const golden_angle: F32 = 2.4

// How good the exposed layer smells. Glue is best, and damp brings out any smell. A layer that
// another snail has opened beats a whole cover, which sends snails to the same places.
pub fn appeal(heap: Heap, at: Point) -> Int {
  cell = heap.exposed_at(at)
  if not cell.is_edible() or at != at.kept_inside(wall_margin) { return 0 }
  flavor = if cell.tastes_of_glue() { 5 } else if cell.top() == :cover { 1 } else { 3 }
  if heap.is_damp(at) { flavor * 4 + 12 } else { flavor }
}

// A smell fades with distance.
pub fn strength(heap: Heap, from: Point, food: Point) -> F32 {
  F32(appeal(heap, food)) / (food.minus(from).to_mm().length() + 50)
}

// Whether a disc 10 mm across lies within the walls, and has exposed food all over it.
spec fn is_patch(heap: Heap, middle: Point) -> Bool {
  middle == middle.kept_inside(5 * mm)
    and every at: Point { gap(at, middle) > 5 * mm * 5 * mm or heap.has_food_at(at) }
}

// Sniffs at random places all around, and returns the one that smells strongest.
pub fn find_food(heap: Heap, from: Point, edit rng: Rng) -> Point? {
  // It never finds nothing while even the edge of a patch is within 35 mm.
  claim if result is none and from == from.kept_inside(wall_margin) {
    every middle: Point {
      gap(from, middle) > 40 * mm * 40 * mm or not is_patch(heap, middle)
    }
  }

  var best: Point? = none, strongest: F32 = 0
  for _ in 0..sniffs {
    place = from.ahead(any_angle(edit rng), rng.between(nearest_sniff, farthest_sniff))
    smell = strength(heap, from, place)
    if smell > strongest { (best, strongest) = (place, smell) }
  }

  best
}

// The next mouthful is the nearest to the last one, which a snail feels for in a widening spiral.
// So it tends to clean out one hole before it starts on another.
pub fn next_mouthful(heap: Heap, last: Point, edit rng: Rng) -> Point? {
  claim if result is some(next) { heap.has_food_at(next) }

  start = any_angle(edit rng)
  for attempt in 0..48 {
    place = last.ahead(start + F32(attempt) * golden_angle, 110 + attempt * 12)
    if appeal(heap, place) > 0 { return place }
  }

  none
}

pub fn any_angle(edit rng: Rng) -> F32 { F32(rng.float() * tau) }
