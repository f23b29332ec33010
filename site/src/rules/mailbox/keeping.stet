// Keeping a letter in the album, and throwing one away.
part of mailbox

// `covers_ready` says that a letter that's ready lies lower down, at the place that was tapped.
pub type Refusal = postman_has_it | under_half(percent: Int, covers_ready: Bool) | album_is_full

// Whether a letter could be kept, if the album had room.
pub fn Mailbox.is_ready(self, letter: Letter) -> Bool {
  letter.paper.is_half_eaten() and not @postman.is_holding(letter.id)
}

// Whether this is the highest letter that has a place inside its outline.
spec fn Mailbox.is_under_finger(self, level: Int, at: Point) -> Bool {
  0 <= level < @heap.letters.size
    and @heap.letters[level].spans(at)
    and every upper, letter in @heap.letters { upper <= level or not letter.spans(at) }
}

// Whether a place is inside the outline of a lower letter that's half eaten, and not the postman's.
spec fn Mailbox.has_ready_below(self, level: Int, at: Point) -> Bool {
  any lower, letter in @heap.letters {
    lower < level
      and letter.spans(at)
      and 2 * letter.paper.eaten >= letter.paper.edible
      and not @postman.is_holding(letter.id)
  }
}

// Whether just this letter has left the box, and is first in the album, cell for cell.
spec fn Mailbox.has_kept(self, before: Mailbox, level: Int) -> Bool {
  letter = before.heap.letters.get(level) else return false
  newest = @album.lace.first() else return false
  newest.id == letter.id
    and newest.paper.unfold() == letter.paper
    and @album.lace[1..] == before.album.lace
    and @heap.letters == before.heap.letters[..level] + before.heap.letters[level + 1..]
}

// Moves the letter that a finger would take hold of here into the album, and returns its id. That's
// none on the bare floor.
pub fn Mailbox.keep(edit self, at: Point) -> Int? {
  claim identical(self, Mailbox { ..old self, heap: @heap, album: @album })
  claim if fails or result is none { identical(self, old self) }
  claim (succeeds and result is none)
    == (every letter in old @heap.letters { not letter.spans(at) })
  claim every level, letter in old @heap.letters {
    (eaten, edible) = (letter.paper.eaten, letter.paper.edible)
    if not (old self).is_under_finger(level, at) {
      true
    } else if old @postman.is_holding(letter.id) {
      fails :postman_has_it
    } else if 2 * eaten < edible {
      fails :under_half(percent, covers_ready)
        and percent * edible <= 100 * eaten < (percent + 1) * edible
        and covers_ready == (old self).has_ready_below(level, at)
    } else if old @album.lace.size == 12 {
      fails :album_is_full
    } else {
      succeeds and result == letter.id and @has_kept(old self, level)
    }
  }

  // It counts no stamp that the snails hadn't uncovered, and misses none that they had.
  claim if succeeds and result is not none { @album.has_found(old @album, old @heap) }

  grip = try grip_at(@heap, at)
  level = @heap.level_of(grip.id) else panic("a grip is on a letter")
  paper = @heap.letters[level].paper
  if @postman.is_holding(grip.id) { fail Refusal.postman_has_it }
  if not paper.is_half_eaten() {
    covers_ready = @heap.letters[..level].any(lower => lower.spans(at) and @is_ready(lower))
    fail Refusal.under_half(paper.eaten * 100 / paper.edible, covers_ready)
  }

  if @album.is_full() { fail Refusal.album_is_full }

  // Its stamp may have been uncovered since the last look.
  @album.update(@heap)
  @album.add(@heap.letters[level])
  @heap.remove(level)
  grip.id
}

pub fn Mailbox.throw_away(edit self, id: Int) {
  claim identical(self, Mailbox { ..old self, album: @album })
    and @album.stamps == old @album.stamps
  claim @album.lace == (old @album.lace).filter(kept => kept.id != id)

  @album.remove(id)
}
