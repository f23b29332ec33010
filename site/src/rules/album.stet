// What's the viewer's to keep: the stamps that the snails have uncovered, and the lace that has
// been taken out of the box.
import json { Json }
import shading { vec2 }
import ./design { Design, Picture, stamp_size }
import ./geometry { Point }
import ./heap { Heap, Letter }
import ./paper { Pressed }

pub const most_lace = 12

// A letter that has been kept.
pub data Lace { id: Int, paper: Pressed }

// `stamps` has the ids of the letters whose stamps have been found, so none can count twice. The
// newest lace comes first.
pub type Album { pub readonly stamps: Set<Int> = Set(), pub readonly lace: List<Lace> = [] }
  claim @lace.size <= most_lace
  // allow(slow-guard): the claim above limits it to twelve.
  claim every older, kept in @lace {
    every newer in 0..older { @lace[newer].id != kept.id }
  }

pub Lace is Json
pub Album is Json

pub fn Album.new() -> Album { Album {} }

pub fn Album.count_of(self, picture: Picture) -> Int {
  @stamps.count(id => Design(id).keepsake_picture() == picture)
}

pub fn Album.pictures(self) -> List<Picture> {
  Picture.all.filter(picture => @count_of(picture) > 0)
}

// Whether it has the stamps that it had, and those that are uncovered in this heap, and no others.
pub spec fn Album.has_found(self, before: Album, heap: Heap) -> Bool {
  (every id in before.stamps { @stamps.has(id) })
    and (every letter in heap.letters { not shows_keepsake(letter) or @stamps.has(letter.id) })
    and every id in @stamps {
      before.stamps.has(id)
        or any letter in heap.letters { letter.id == id and shows_keepsake(letter) }
    }
}

pub fn Album.update(edit self, heap: Heap) {
  claim identical(@lace, old @lace)
  claim @has_found(old self, heap)

  for letter in heap.letters {
    if not @stamps.has(letter.id) and shows_keepsake(letter) { @stamps.add(letter.id) }
  }
}

pub fn Album.is_full(self) -> Bool { @lace.size >= most_lace }

pub fn Album.has_lace(self, id: Int) -> Bool { @lace.any(kept => kept.id == id) }

pub fn Album.add(edit self, letter: Letter) {
  proved require not @is_full() and not @has_lace(letter.id)

  @lace.insert(0, Lace { id: letter.id, paper: letter.paper.press() })
}

pub fn Album.remove(edit self, id: Int) { @lace.retain(kept => kept.id != id) }

// A few crumbs may be left on it.
fn shows_keepsake(letter: Letter) -> Bool {
  middle = Design(letter.id).keepsake
  probes = List.filled_by(25, k => middle + vec2(F32(k % 5 - 2), F32(k / 5 - 2)) * stamp_size / 5)
  probes.count(probe => letter.paper.cell_at(Point.from_mm(probe)).top() == :page) >= 20
}
