// Counts the keepsake stamps that the snails have uncovered.
import shading { vec2 }
import ./design { Design, Picture, stamp_size }
import ./geometry { Point }
import ./heap { Heap, Letter }

// `stamps` has the ids of the letters whose stamps have been found, so none can count twice.
pub type Album { pub readonly stamps: Set<Int> = Set() }

pub fn Album.new() -> Album { Album {} }

pub fn Album.count_of(self, picture: Picture) -> Int {
  @stamps.count(id => Design(id).keepsake_picture() == picture)
}

pub fn Album.update(edit self, heap: Heap) {
  for letter in heap.letters {
    if not @stamps.has(letter.id) and shows_keepsake(letter) { @stamps.add(letter.id) }
  }
}

// A few crumbs may be left on it.
fn shows_keepsake(letter: Letter) -> Bool {
  middle = Design(letter.id).keepsake
  probes = List.filled_by(25, k => middle + vec2(F32(k % 5 - 2), F32(k / 5 - 2)) * stamp_size / 5)
  probes.count(probe => letter.paper.cell_at(Point.from_mm(probe)).top() == :page) >= 20
}
