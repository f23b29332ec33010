// Everything in the mailbox, and the order in which it moves. Nothing here needs a GPU.
import random { Rng }
import shading { Vec2, noise, vec2 }
import ./album { Album, Lace }
import ./crowd
import ./design { Design }
import ./geometry { Point, Pose, mm, origin }
import ./grip { Grip, grip_at }
import ./heap { Heap, Letter, capacity, has_same_paper }
import ./mill
import ./passengers { Step }
import ./post { Postman }
import ./rain { Drop }
import ./saved { Saved, SavedLetter }
import ./smell
import ./snail { Snail }
import ./water { Amount }
import ./weather

part mailbox/opening, mailbox/ticking, mailbox/dragging

pub const snail_count = 48

// What the viewer is doing to a letter.
type Hand = empty | holding(id: Int) | moving(id: Int)

fn Hand.letter(self) -> Int? {
  if self is :holding(id) | :moving(id) { id } else { none }
}

// `returned` has the ids of all the letters that have ever been put back, and `slipped_under` the
// numbers of the snails that the held letter has been slid under.
pub type Mailbox {
  pub readonly heap: Heap,
  pub readonly snails: List<Snail>,
  pub readonly drops: List<Drop> = [],
  pub readonly ticks: Int = 0,
  pub readonly postman: Postman,
  pub readonly album: Album = Album(),
  hand: Hand = :empty,
  last_dragged: Int? = none,
  returned: Set<Int> = Set(),
  slipped_under: Set<Int> = Set(),
  rng: Rng,
}
  // No snail is ever lost, and none ever dries out.
  claim @snails.size == snail_count
  claim every snail in @snails { snail.moisture.level > 0 }
  claim @postman.is_ahead_of(@heap)
  // The box never overflows, and its letters keep the order that they came in.
  claim @heap.letters.size <= 12
  claim every method { @heap.keeps_order_of(old @heap) }
  // No letter is in both the box and the album, and the postman won't bring one that's been kept.
  claim every kept in @album.lace {
    kept.id < @postman.next_id and every letter in @heap.letters { letter.id != kept.id }
  }
  claim every kept in @album.lace { not @postman.is_collecting(kept.id) }
  // A stamp that's been found stays found, and nothing else touches the lace but these three.
  claim every method {
    every id in old @album.stamps { @album.stamps.has(id) }
  }
  claim every method except [keep, put_back, throw_away] { identical(@album.lace, old @album.lace) }
  // Once a letter has been put back, it only leaves the box by being kept.
  claim every id in @returned { id < @postman.next_id and not @postman.is_collecting(id) }
  claim every method except [put_back] { identical(@returned, old @returned) }
  claim every method except [keep] {
    every before in old @heap.letters {
      not @returned.has(before.id) or any letter in @heap.letters { letter.id == before.id }
    }
  }

// ## Keeping

// `covers_ready` says that a letter that's ready lies lower down, at the place that was tapped.
pub type Refusal = postman_has_it | under_half(percent: Int, covers_ready: Bool) | album_is_full

// Whether a letter could be kept, if the album had room.
pub fn Mailbox.is_ready(self, letter: Letter) -> Bool {
  letter.paper.is_half_eaten() and not @postman.is_holding(letter.id)
}

// Whether this is the highest letter that has a place inside its outline.
spec fn Mailbox.is_under_finger(self, level: Int, at: Point) -> Bool {
  0 <= level < @heap.letters.size
    and @heap.letters[level].spans(at)
    and every upper, letter in @heap.letters { upper <= level or not letter.spans(at) }
}

// Whether a place is inside the outline of a lower letter that's half eaten, and not the postman's.
spec fn Mailbox.has_ready_below(self, level: Int, at: Point) -> Bool {
  any lower, letter in @heap.letters {
    lower < level
      and letter.spans(at)
      and 2 * letter.paper.eaten >= letter.paper.edible
      and not @postman.is_holding(letter.id)
  }
}

// Whether just this letter has left the box, and is first in the album, cell for cell.
spec fn Mailbox.has_kept(self, before: Mailbox, level: Int) -> Bool {
  letter = before.heap.letters.get(level) else return false
  newest = @album.lace.first() else return false
  newest.id == letter.id
    and newest.paper.unfold() == letter.paper
    and @album.lace[1..] == before.album.lace
    and @heap.letters == before.heap.letters[..level] + before.heap.letters[level + 1..]
}

// Moves the letter that a finger would take hold of here into the album, and returns its id. That's
// none on the bare floor.
pub fn Mailbox.keep(edit self, at: Point) -> Int? {
  claim identical(self, Mailbox { ..old self, heap: @heap, album: @album })
  claim if fails or result is none { identical(self, old self) }
  claim (succeeds and result is none)
    == (every letter in old @heap.letters { not letter.spans(at) })
  claim every level, letter in old @heap.letters {
    (eaten, edible) = (letter.paper.eaten, letter.paper.edible)
    if not (old self).is_under_finger(level, at) {
      true
    } else if old @postman.is_holding(letter.id) {
      fails :postman_has_it
    } else if 2 * eaten < edible {
      fails :under_half(percent, covers_ready)
        and percent * edible <= 100 * eaten < (percent + 1) * edible
        and covers_ready == (old self).has_ready_below(level, at)
    } else if old @album.lace.size == 12 {
      fails :album_is_full
    } else {
      succeeds and result == letter.id and @has_kept(old self, level)
    }
  }

  // It counts no stamp that the snails hadn't uncovered, and misses none that they had.
  claim if succeeds and result is not none { @album.has_found(old @album, old @heap) }

  grip = try grip_at(@heap, at)
  level = @heap.level_of(grip.id) else panic("a grip is on a letter")
  paper = @heap.letters[level].paper
  if @postman.is_holding(grip.id) { fail Refusal.postman_has_it }
  if not paper.is_half_eaten() {
    covers_ready = @heap.letters[..level].any(lower => lower.spans(at) and @is_ready(lower))
    fail Refusal.under_half(paper.eaten * 100 / paper.edible, covers_ready)
  }

  if @album.is_full() { fail Refusal.album_is_full }

  // Its stamp may have been uncovered since the last look.
  @album.update(@heap)
  @album.add(@heap.letters[level])
  @heap.remove(level)
  grip.id
}

pub fn Mailbox.throw_away(edit self, id: Int) {
  claim identical(self, Mailbox { ..old self, album: @album })
    and @album.stamps == old @album.stamps
  claim @album.lace == (old @album.lace).filter(kept => kept.id != id)

  @album.remove(id)
}

// ## Putting back

pub data BoxIsFull {}

// Whether this letter is on top of the heap, straight, clean and in the middle, with the others as
// they were.
spec fn Mailbox.has_put_back(self, before: Mailbox, kept: Lace) -> Bool {
  top = @heap.letters.last() else return false
  top.id == kept.id
    and top.paper == kept.paper.unfold()
    and top.pose.center == origin
    and (top.pose.is_reversed, top.pose.lean, top.pose.sine) == (false, 0, 0)
    and top.film.slime.all(level => level == 0)
    and top.film.damp.all(level => level == 0)
    and @heap.letters == before.heap.letters + [top]
    and @heap.floor == before.heap.floor
}

// Lays a kept letter on top of the heap. Like the postman's, it slips under the snails and drops.
pub fn Mailbox.put_back(edit self, id: Int) {
  require @album.has_lace(id)
  claim fails == (old @heap.letters.size == 12)
  claim if fails {
    identical(self, old self)
  } else {
    identical(self, Mailbox { ..old self, heap: @heap, album: @album, returned: @returned })
      and (every other: Int {
        @returned.has(other) == (other == id or old @returned.has(other))
      })
      and (every kept in old @album.lace { kept.id != id or @has_put_back(old self, kept) })
      and @album.lace == (old @album.lace).filter(kept => kept.id != id)
      and @album.stamps == old @album.stamps
  }

  // Whatever happens, no snail is disturbed, and no kept letter is lost.
  claim identical(@snails, old @snails)
  claim every kept in old @album.lace {
    @album.lace.has(kept) or any letter in @heap.letters {
      letter.id == kept.id and letter.paper == kept.paper.unfold()
    }
  }

  if @heap.letters.size >= capacity { fail BoxIsFull {} }
  kept = @album.lace.first_where(kept => kept.id == id) else panic("it's in the album")
  @heap.add(Letter(id, Pose(origin), kept.paper.unfold()))
  @album.remove(id)
  @returned.add(id)
}

// ## Coming back

// Whether this is the mailbox that was saved, in all that the viewer has been promised.
spec fn Mailbox.is_as_saved(self, saved: Saved) -> Bool {
  @heap.letters.size == saved.letters.size
    and (every level, letter in saved.letters {
      @heap.letters[level].id == letter.id
        and @heap.letters[level].pose == letter.pose
        and @heap.letters[level].paper == letter.paper.unfold()
    })
    and @snails.size == saved.snails.size
    and (every number, snail in saved.snails {
      @snails[number].at == snail.at and @snails[number].moisture == snail.moisture
    })
    and @ticks % weather.ticks_per_spell == saved.ticks
    and @postman == saved.postman
    and @last_dragged == saved.last_dragged
    and identical(@returned, saved.returned)
    and identical(@album, saved.album)
}

pub fn Mailbox.save(self) -> Saved {
  claim @is_as_saved(result)

  Saved {
    letters: @heap.letters.map(letter => {
      SavedLetter { id: letter.id, pose: letter.pose, paper: letter.paper.press() }
    }),
    snails: @snails.map(snail => snail.save()),
    ticks: @ticks % weather.ticks_per_spell,
    postman: @postman,
    last_dragged: @last_dragged,
    returned: @returned,
    album: @album,
  }
}

// This is none if what was saved breaks any rule of a mailbox.
pub fn Mailbox.restore(saved: Saved) -> Mailbox? {
  claim if result is some(mailbox) { mailbox.is_as_saved(saved) }

  if saved.snails.size != snail_count or not saved.is_in_range() { return none }
  var heap = Heap()
  for letter in saved.letters {
    if heap.letters.any(lower => lower.id == letter.id) { return none }
    heap.add(Letter(letter.id, letter.pose, letter.paper.unfold()))
  }

  if heap.letters.any(letter => saved.album.has_lace(letter.id)) { return none }
  if not saved.postman.can_resume(heap) { return none }
  if saved.postman.errand is :collecting(id, _) and saved.returned.has(id) { return none }
  Mailbox {
    heap,
    snails: List.filled_by(snail_count, number => Snail.restore(saved.snails[number], number)),
    ticks: saved.ticks,
    postman: saved.postman,
    album: saved.album,
    last_dragged: saved.last_dragged,
    returned: saved.returned,
    rng: random.stream(saved.postman.next_id, saved.ticks),
  }
}
