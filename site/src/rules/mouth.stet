// What one mouthful takes from the heap.
import ./geometry { Point, gap }
import ./heap { Heap }

const mouth_radius = 225
const tooth_gap = 70

// Whether all that has gone is one layer, from a small disc of the letter that was on top at its
// middle. Each cell that lost it had as many layers as the middle, and could be seen from above.
pub spec fn is_mouthful(heap: Heap, before: Heap, middle: Point) -> Bool {
  heap.is_worn_from(before) and every level, letter in before.letters {
    every index, cell in letter.paper.cells {
      left = heap.letters[level].paper.cells[index].layers
      left == cell.layers
        or (left == cell.layers - 1
          and before.top_at(middle) == level
          and cell.layers == before.exposed_at(middle).layers
          and is_in_mouth(before, level, index, middle))
    }
  }
}

// Whether some part of a cell is inside a mouth at this place, and has no paper over it.
pub spec fn is_in_mouth(heap: Heap, level: Int, index: Int, middle: Point) -> Bool {
  require 0 <= level < heap.letters.size

  any at: Point {
    gap(at, middle) <= mouth_radius * mouth_radius
      and heap.letters[level].has_cell_at(index, at)
      and heap.is_uncovered(level, at)
  }
}

// Whether a layer has gone from the cell that was exposed at this place, if it had one to give.
pub spec fn is_bitten(heap: Heap, before: Heap, at: Point) -> Bool {
  top = before.top_at(at) else return true
  cell = before.letters[top].cell_at(at)
  cell.layers <= cell.tough
    or (top < heap.letters.size and heap.letters[top].cell_at(at).layers < cell.layers)
}

// A mouthful is a small disc of the one layer that's exposed at its middle. The teeth are closer
// together than the paper's cells, so they miss none on a letter that lies at an angle.
pub fn rasp(edit heap: Heap, middle: Point) {
  claim is_mouthful(heap, old heap, middle)
  claim is_bitten(heap, old heap, middle)

  layer = (heap.top_at(middle), heap.exposed_at(middle).layers)
  for row in -3..4 {
    invariant is_mouthful(heap, old heap, middle)
    invariant row <= 0 or is_bitten(heap, old heap, middle)

    for column in -3..4 {
      invariant is_mouthful(heap, old heap, middle)
      invariant row < 0 or (row == 0 and column <= 0) or is_bitten(heap, old heap, middle)

      proof middle_waits_for_its_tooth(heap, old heap, middle)
      tooth = middle.plus(Point { x: column * tooth_gap, y: row * tooth_gap })
      if not tooth.is_within(mouth_radius, middle) { continue }
      if (heap.top_at(tooth), heap.exposed_at(tooth).layers) != layer { continue }
      proof tooth_is_in_mouth(heap, old heap, middle, tooth)
      heap.bite(tooth)
    }
  }
}

// Until the middle has been bitten, the same layer is exposed there.
proof fn middle_waits_for_its_tooth(heap: Heap, before: Heap, middle: Point) {
  require is_mouthful(heap, before, middle)
  claim is_bitten(heap, before, middle)
    or (heap.top_at(middle) == before.top_at(middle)
      and heap.exposed_at(middle) == before.exposed_at(middle))
}

// A mouthful leaves the letters above it alone, so a tooth meets nothing that was covered before.
proof fn tooth_is_in_mouth(heap: Heap, before: Heap, middle: Point, tooth: Point) {
  require is_mouthful(heap, before, middle) and heap.top_at(tooth) == before.top_at(middle)
  require gap(tooth, middle) <= mouth_radius * mouth_radius
  claim if heap.top_at(tooth) is some(top) {
    every index, _ in heap.letters[top].paper.cells {
      not heap.letters[top].has_cell_at(index, tooth) or is_in_mouth(before, top, index, middle)
    }
  }

  top = heap.top_at(tooth) else return
  prove every level, letter in before.letters {
    level <= top or letter.has_paper_at(tooth) == heap.letters[level].has_paper_at(tooth)
  }

  prove before.is_uncovered(top, tooth)
}

// Paper never grows back, so what a mouth could once get at it still can.
pub proof fn stays_in_mouth(heap: Heap, before: Heap, level: Int, index: Int, middle: Point) {
  require heap.is_worn_from(before) and 0 <= level < heap.letters.size
  require is_in_mouth(before, level, index, middle)
  claim is_in_mouth(heap, level, index, middle)

  prove every at: Point {
    if before.letters[level].has_cell_at(index, at) and before.is_uncovered(level, at) {
      heap.letters[level].has_cell_at(index, at) and heap.is_uncovered(level, at)
    }
  }
}
