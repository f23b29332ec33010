// The heap of letters. Other modules can only bite it or move its letters through these methods, so
// the rules here hold whatever they do.
import shading { Vec2, vec2 }
import ./film { Film, Ground, Spill }
import ./geometry { Point, Pose, floor_height, floor_width, mm }
import ./paper { Cell, Paper, no_paper }

// The box has room for this many letters.
pub const capacity = 12

pub data Letter { id: Int, pose: Pose, paper: Paper, film: Film }

pub fn Letter.new(id: Int, pose: Pose, take paper: Paper) -> Letter {
  film = Film(paper.columns * mm, paper.rows * mm)
  Letter { id, pose, paper, film }
}

// The cell that's at this place in the mailbox.
pub fn Letter.cell_at(self, at: Point) -> Cell { @paper.cell_at(@pose.to_local(at)) }

pub spec fn Letter.has_cell_at(self, index: Int, at: Point) -> Bool {
  index >= 0 and @paper.exact_index(@pose.exact_local(at)) == index
}

pub spec fn Letter.has_paper_at(self, at: Point) -> Bool {
  index = @paper.exact_index(@pose.exact_local(at))
  index >= 0 and @paper.cells[index].layers > 0
}

pub fn Letter.covers(self, at: Point) -> Bool {
  claim result == @has_paper_at(at)

  @cell_at(at).layers > 0
}

// Whether a place is inside the letter's outline, be it paper or a hole.
pub fn Letter.spans(self, at: Point) -> Bool { @paper.index_at(@pose.to_local(at)) is not none }

pub fn Letter.size(self) -> Vec2 { vec2(F32(@paper.columns), F32(@paper.rows)) }

// The letters go from the bottom up.
pub type Heap { pub readonly letters: List<Letter>, pub readonly floor: Film }
  // No two share an id.
  claim every upper, letter in @letters {
    every lower in 0..upper { @letters[lower].id != letter.id }
  }

pub fn Heap.new() -> Heap { Heap { letters: [], floor: Film(floor_width, floor_height) } }

pub fn Heap.add(edit self, take letter: Letter) {
  proved require every earlier in @letters { earlier.id != letter.id }

  @letters.push(letter)
}

pub fn Heap.remove(edit self, level: Int) { _ = @letters.remove(level) }

pub fn Heap.level_of(self, id: Int) -> Int? { @letters.find_where(letter => letter.id == id) }

// Whether all that lies under a letter lay under it before, unless that letter is new. So letters
// never change places, and a new one comes in on top.
pub spec fn Heap.keeps_order_of(self, before: Heap) -> Bool {
  every upper, letter in @letters {
    every was, earlier in before.letters {
      earlier.id != letter.id or every lower in 0..upper {
        any below in 0..was { before.letters[below].id == @letters[lower].id }
      }
    }
  }
}

// Whether a place has no paper over it, on any letter above this level.
pub spec fn Heap.is_uncovered(self, level: Int, at: Point) -> Bool {
  every upper, letter in @letters { upper <= level or not letter.has_paper_at(at) }
}

// The level of the letter that's seen from above at this place, or none if that's the floor.
pub fn Heap.top_at(self, at: Point) -> Int? {
  claim if result is some(top) { 0 <= top < @letters.size and @letters[top].covers(at) }
  claim every level, letter in @letters { level <= (result else -1) or not letter.covers(at) }
  claim @is_uncovered(result else -1, at)

  for level in reverse 0..@letters.size {
    if @letters[level].covers(at) { return level }
  }

  none
}

pub fn Heap.exposed_at(self, at: Point) -> Cell {
  top = @top_at(at) else return no_paper
  @letters[top].cell_at(at)
}

pub fn Heap.has_food_at(self, at: Point) -> Bool { @exposed_at(at).is_edible() }

// Whether the same letters lie in the same places, and have at most lost some edible layers.
pub spec fn Heap.is_worn_from(self, before: Heap) -> Bool {
  @letters.size == before.letters.size and every level, letter in before.letters {
    @letters[level].id == letter.id
      and @letters[level].pose == letter.pose
      and @letters[level].paper.is_worn_from(letter.paper)
  }
}

// Eats one layer of one cell: the one that's exposed at this place, if it's edible.
pub fn Heap.bite(edit self, at: Point) {
  spec top = old @top_at(at)

  claim @is_worn_from(old self)
  claim every level, letter in old @letters {
    every index, before in letter.paper.cells {
      is_exposed = top == level and letter.paper.index_at(letter.pose.to_local(at)) == index
      eaten = if is_exposed and before.is_edible() { 1 } else { 0 }
      @letters[level].paper.cells[index].layers == before.layers - eaten
    }
  }

  // A letter is safe wherever any paper lies over it.
  claim every upper, letter in old @letters {
    every lower in 0..upper {
      not letter.covers(at) or identical(@letters[lower], (old @letters)[lower])
    }
  }

  level = @top_at(at) else return
  local = @letters[level].pose.to_local(at)
  @letters[level].paper.rasp(local)
}

// Moves a letter without changing its level, so it slides beneath those above it.
pub fn Heap.slide(edit self, level: Int, pose: Pose) {
  claim @letters.size == old @letters.size
  claim every other, letter in old @letters {
    identical(@letters[other], if other == level { Letter { ..letter, pose } } else { letter })
  }

  @letters[level].pose = pose
}

// When a letter is shifted, each of its holes is found just as far along, however the letter lies.
// The next proof doesn't say this. It takes `to_mailbox` at its word, so it would still hold if a
// pose moved every hole by the wrong distance.
pub proof fn holes_move_with_their_letter(letter: Letter, to: Point, hole: Point, moved: Point) {
  require moved.x - hole.x == to.x - letter.pose.center.x
  require moved.y - hole.y == to.y - letter.pose.center.y
  claim Letter { ..letter, pose: Pose { ..letter.pose, center: to } }.cell_at(moved)
    == letter.cell_at(hole)
}

// However a letter is moved and turned, each cell is found wherever a part of it has been taken to.
pub proof fn holes_turn_with_their_letter(letter: Letter, to: Pose, local: Point) {
  claim Letter { ..letter, pose: to }.cell_at(to.to_mailbox(local)) == letter.paper.cell_at(local)
}

// ## Slime and damp

// Whether the same letters lie in the same places, with nothing changed but their slime and damp.
pub spec fn has_same_paper(heap: Heap, before: Heap) -> Bool {
  heap.letters.size == before.letters.size and every level, letter in before.letters {
    identical(heap.letters[level], Letter { ..letter, film: heap.letters[level].film })
  }
}

pub fn Heap.ground_at(self, at: Point) -> Ground {
  // A snail feels the letter that's seen from above, and no trail that's buried.
  claim every level, letter in @letters {
    not (letter.covers(at) and @is_uncovered(level, at))
      or result == letter.film.ground_at(letter.pose.to_local(at))
  }

  claim not @is_uncovered(-1, at) or result == @floor.ground_at(at)

  top = @top_at(at) else return @floor.ground_at(at)
  @letters[top].film.ground_at(@letters[top].pose.to_local(at))
}

pub fn Heap.is_damp(self, at: Point) -> Bool {
  top = @top_at(at) else return @floor.is_damp(at)
  @letters[top].film.is_damp(@letters[top].pose.to_local(at))
}

// A spill marks each letter that it meets. It runs over edges and through holes, so it only stops
// at paper that's whole under all of it.
pub fn Heap.spill(edit self, at: Point, spill: Spill) {
  claim has_same_paper(self, old self)

  for level in reverse 0..@letters.size {
    edit letter = @letters[level]
    local = letter.pose.to_local(at)
    letter.film.spill(local, spill)
    if letter.paper.is_whole_around(local, spill.radius()) { return }
  }

  @floor.spill(at, spill)
}

pub fn Heap.dry(edit self) {
  claim has_same_paper(self, old self)

  for edit letter in @letters { letter.film.dry() }
  @floor.dry()
}
