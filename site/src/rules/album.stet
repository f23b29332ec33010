// Counts the keepsake stamps that the snails have uncovered.
import shading { vec2 }
import ./design { Design, stamp_size }
import ./geometry { Point }
import ./heap { Heap, Letter }

// `counted` has the ids of the letters that are still in the heap, and whose stamps are in `count`.
pub type Album { pub readonly count: Int = 0, counted: List<Int> = [] }

pub fn Album.new() -> Album { Album {} }

pub fn Album.update(edit self, heap: Heap) {
  @counted.retain(id => heap.level_of(id) is not none)
  for letter in heap.letters {
    if @counted.has(letter.id) or not shows_keepsake(letter) { continue }
    @counted.push(letter.id)
    @count += 1
  }
}

// A few crumbs may be left on it.
fn shows_keepsake(letter: Letter) -> Bool {
  middle = Design(letter.id).keepsake
  probes = List.filled_by(25, k => middle + vec2(F32(k % 5 - 2), F32(k / 5 - 2)) * stamp_size / 5)
  probes.count(probe => letter.paper.cell_at(Point.from_mm(probe)).top() == :page) >= 20
}
