// How a snail decides what to eat next. disc.stet says how a sniff differs from the lure of a
// letter that has been let go.
import math { tau }
import random { Rng }
import ./disc { Disc }
import ./geometry { Point, gap, mm }
import ./heap { Heap }
import ./route { wall_margin }

const sniffs = 36
const nearest_sniff = 35 * mm
const farthest_sniff = 115 * mm
const golden_angle: F32 = 2.4

// This reaches the middle of the farthest patch that has to be found.
const close_range = 40 * mm
const grid_gap = 3 * mm
const grid_steps = close_range / grid_gap

// How good the exposed layer smells. Glue is best, and damp brings out any smell. A layer that
// another snail has opened beats a whole cover, which sends snails to the same places.
pub fn appeal(heap: Heap, at: Point) -> Int {
  cell = heap.exposed_at(at)
  if not cell.is_edible() or at != at.kept_inside(wall_margin) { return 0 }
  flavor = if cell.tastes_of_glue() { 5 } else if cell.top() == :cover { 1 } else { 3 }
  if heap.is_damp(at) { flavor * 4 + 12 } else { flavor }
}

// Whether there's glue or damp food here.
pub fn is_treat(heap: Heap, at: Point) -> Bool {
  heap.has_food_at(at) and (heap.exposed_at(at).tastes_of_glue() or heap.is_damp(at))
}

// A smell fades with distance.
pub fn strength(heap: Heap, from: Point, food: Point) -> F32 {
  F32(appeal(heap, food)) / (food.minus(from).to_mm().length() + 50)
}

// The least food that a sniff has to find.
const patch_radius = 5 * mm

// Whether there's a patch here that's near a snail, within the walls, and all exposed food.
spec fn is_patch_for(heap: Heap, from: Point, middle: Point) -> Bool {
  patch = Disc { middle, radius: patch_radius }
  patch.is_near(from)
    and patch.is_within_walls()
    and every at: Point { not patch.has(at) or heap.has_food_at(at) }
}

// Whether a snail could be here, with such a patch near it.
spec fn is_near_patch(heap: Heap, from: Point) -> Bool {
  from == from.kept_inside(wall_margin) and any middle: Point { is_patch_for(heap, from, middle) }
}

// Glue or damp food that's far off comes first, which keeps a snail traveling. Then comes glue
// that's close by, then plain food far off, and last whatever is under its nose.
pub fn find_food(heap: Heap, from: Point, edit rng: Rng) -> Point? {
  claim if is_near_patch(heap, from) { result is not none }
  claim if result is some(food) { heap.has_food_at(food) }

  far = sniff_afar(heap, from, edit rng)
  if far is some(food) and is_treat(heap, food) { return food }
  close = food_close_by(heap, from)
  glue = close.filter(place => heap.exposed_at(place).tastes_of_glue())
  glue.max_by(place => strength(heap, from, place))
    else far
    else close.max_by(place => strength(heap, from, place))
}

// Sniffs at random places all around, and returns the one that smells strongest.
fn sniff_afar(heap: Heap, from: Point, edit rng: Rng) -> Point? {
  var best: Point? = none, strongest: F32 = 0
  for _ in 0..sniffs {
    invariant strongest >= 0 and (best is not some(food) or heap.has_food_at(food))

    place = from.ahead(any_angle(edit rng), rng.between(nearest_sniff, farthest_sniff))
    smell = strength(heap, from, place)
    if smell > strongest { (best, strongest) = (place, smell) }
  }

  best
}

// Tries each place on a grid that's too fine for a patch to slip through.
fn food_close_by(heap: Heap, from: Point) -> List<Point> {
  claim if result.is_empty() { not is_near_patch(heap, from) }
  claim every place in result { heap.has_food_at(place) }

  var found = List<Point>()
  for row in -grid_steps..=grid_steps {
    invariant not found.is_empty() or every at: Point {
      at.y >= from.y + row * grid_gap or not is_smelled(heap, from, at)
    }

    for column in -grid_steps..=grid_steps {
      invariant not found.is_empty() or every at: Point {
        at.y > from.y + row * grid_gap
          or (at.y == from.y + row * grid_gap and at.x >= from.x + column * grid_gap)
          or not is_smelled(heap, from, at)
      }

      place = from.plus(Point { x: column * grid_gap, y: row * grid_gap })
      if place.is_within(close_range, from) and appeal(heap, place) > 0 { found.push(place) }
    }
  }

  proof patch_meets_grid(heap, from)
  found
}

// Whether a place is on the grid, in range and has food.
spec fn is_smelled(heap: Heap, from: Point, at: Point) -> Bool {
  (at.x - from.x) % grid_gap == 0
    and (at.y - from.y) % grid_gap == 0
    and gap(at, from) <= close_range * close_range
    and at == at.kept_inside(wall_margin)
    and heap.has_food_at(at)
}

proof fn patch_meets_grid(heap: Heap, from: Point) {
  claim if is_near_patch(heap, from) {
    any at: Point { is_smelled(heap, from, at) }
  }

  prove every middle: Point {
    if from == from.kept_inside(wall_margin) and is_patch_for(heap, from, middle) {
      any at: Point { is_smelled(heap, from, at) }
    }
  } by {
    rounds_into_patch(heap, from, middle)
  }
}

// Rounding a patch's middle to the grid, toward the snail, gives a place that's still in the patch.
proof fn rounds_into_patch(heap: Heap, from: Point, middle: Point) {
  require from == from.kept_inside(wall_margin)
  require is_patch_for(heap, from, middle)
  claim any at: Point { is_smelled(heap, from, at) }

  at = Point {
    x: middle.x - (middle.x - from.x) % grid_gap,
    y: middle.y - (middle.y - from.y) % grid_gap,
  }

  prove gap(at, middle) <= patch_radius * patch_radius
  prove gap(at, from) <= gap(from, middle)
}

// The next mouthful is the nearest to the last one, which a snail feels for in a widening spiral.
// So it tends to clean out one hole before it starts on another.
pub fn next_mouthful(heap: Heap, last: Point, edit rng: Rng) -> Point? {
  claim if result is some(next) { heap.has_food_at(next) }

  start = any_angle(edit rng)
  for attempt in 0..48 {
    place = last.ahead(start + F32(attempt) * golden_angle, 110 + attempt * 12)
    if appeal(heap, place) > 0 { return place }
  }

  none
}

pub fn any_angle(edit rng: Rng) -> F32 { F32(rng.float() * tau) }
