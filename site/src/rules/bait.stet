// The glue on a letter that the viewer has just moved, and how far off it tempts a snail. disc.stet
// says how this differs from a sniff.
import ./disc { Disc, promised_range }
import ./geometry { Point, floor_height, floor_width, gap, mm }
import ./heap { Heap }

// This reaches a millimeter past the middle of the farthest crumb that has to be smelled, since the
// whole millimeter that's nearest to that may lie on its far side.
const lure_range = 38 * mm

// Whether the letter at this level shows glue here that can be eaten.
pub spec fn is_glue_of(heap: Heap, level: Int, at: Point) -> Bool {
  letter = heap.letters.get(level) else return false
  index = letter.paper.exact_index(letter.pose.exact_local(at))
  cell = letter.paper.cells.get(index) else return false
  cell.is_edible() and cell.tastes_of_glue() and heap.is_uncovered(level, at)
}

// The least glue that has to be smelled.
const crumb_radius = 2 * mm

// Whether there's a crumb here that's near a snail, within the walls, and all that letter's glue.
spec fn is_crumb_for(heap: Heap, level: Int, from: Point, middle: Point) -> Bool {
  crumb = Disc { middle, radius: crumb_radius }
  crumb.is_near(from)
    and crumb.is_within_walls()
    and every at: Point { not crumb.has(at) or is_glue_of(heap, level, at) }
}

pub spec fn is_near_crumb(heap: Heap, level: Int, from: Point) -> Bool {
  any middle: Point { is_crumb_for(heap, level, from, middle) }
}

// The places where a letter shows glue, at each whole millimeter inside the walls. A snail's mouth
// can reach them all, even in a corner.
pub fn exposed_glue(heap: Heap, level: Int) -> List<Point> {
  claim is_exposed_glue(result, heap, level)

  var found = List<Point>()
  (right, bottom) = (floor_width / 2 / mm - 1, floor_height / 2 / mm - 1)
  for y in -bottom..=bottom {
    invariant every place in found { is_glue_of(heap, level, place) }
    invariant every at: Point {
      at.y >= y * mm or not is_grid_glue(heap, level, at) or found.has(at)
    }

    for x in -right..=right {
      invariant every place in found { is_glue_of(heap, level, place) }
      invariant every at: Point {
        at.y > y * mm
          or (at.y == y * mm and at.x >= x * mm)
          or not is_grid_glue(heap, level, at)
          or found.has(at)
      }

      place = Point { x: x * mm, y: y * mm }
      cell = heap.letters[level].cell_at(place)
      if cell.is_edible() and cell.tastes_of_glue() and heap.top_at(place) == level {
        found.push(place)
      }
    }
  }

  found
}

// Whether these places are all that letter's glue, and leave out no whole millimeter of it.
pub spec fn is_exposed_glue(places: [Point], heap: Heap, level: Int) -> Bool {
  (every place in places { is_glue_of(heap, level, place) })
    and every at: Point { not is_grid_glue(heap, level, at) or places.has(at) }
}

spec fn is_grid_glue(heap: Heap, level: Int, at: Point) -> Bool {
  at.x % mm == 0 and at.y % mm == 0 and at == at.kept_inside(mm) and is_glue_of(heap, level, at)
}

// The nearest of those places, if it's near enough to tempt a snail.
pub fn nearest(glue: [Point], from: Point) -> Point? {
  glue
    .filter(place => place.is_within(lure_range, from))
    .min_by(place => place.distance_squared(from))
}

// The whole millimeter that's nearest to a crumb's middle is in the crumb, and in range. A sniff's
// proof rounds toward the snail, but here the snail isn't on the grid.
pub proof fn crumb_meets_grid(heap: Heap, level: Int, from: Point) {
  claim if is_near_crumb(heap, level, from) {
    any at: Point {
      is_grid_glue(heap, level, at) and gap(at, from) <= lure_range * lure_range
    }
  }

  prove every middle: Point {
    if is_crumb_for(heap, level, from, middle) {
      any at: Point {
        is_grid_glue(heap, level, at) and gap(at, from) <= lure_range * lure_range
      }
    }
  } by {
    rounds_into_crumb(heap, level, from, middle)
  }
}

proof fn rounds_into_crumb(heap: Heap, level: Int, from: Point, middle: Point) {
  require is_crumb_for(heap, level, from, middle)
  claim any at: Point {
    is_grid_glue(heap, level, at) and gap(at, from) <= lure_range * lure_range
  }

  at = Point {
    x: (middle.x + mm / 2).floor_div(mm) * mm,
    y: (middle.y + mm / 2).floor_div(mm) * mm,
  }

  farthest = promised_range + crumb_radius
  prove gap(at, middle) <= crumb_radius * crumb_radius
  prove (middle.x - from.x).abs() <= farthest and (middle.y - from.y).abs() <= farthest

  // Half a millimeter adds at most this much to the square of such a distance.
  growth = farthest * mm + mm * mm / 4
  prove (at.x - from.x) * (at.x - from.x) <= (middle.x - from.x) * (middle.x - from.x) + growth
  prove (at.y - from.y) * (at.y - from.y) <= (middle.y - from.y) * (middle.y - from.y) + growth
}
