// Everything in the mailbox, and the order in which it moves. Nothing here needs a GPU.
import random { Rng }
import shading { Vec2, noise, vec2 }
import ./album { Album, Lace }
import ./crowd
import ./design { Design }
import ./geometry { Point, Pose, mm, origin }
import ./grip { Grip, grip_at }
import ./heap { Heap, Letter, capacity, has_same_paper }
import ./mill
import ./passengers { Step }
import ./post { Postman }
import ./rain { Drop }
import ./saved { Saved, SavedLetter }
import ./smell
import ./snail { Snail }
import ./water { Amount }
import ./weather

part mailbox/opening, mailbox/ticking, mailbox/dragging, mailbox/keeping, mailbox/putting_back

pub const snail_count = 48

// What the viewer is doing to a letter.
type Hand = empty | holding(id: Int) | moving(id: Int)

fn Hand.letter(self) -> Int? {
  if self is :holding(id) | :moving(id) { id } else { none }
}

// `returned` has the ids of all the letters that have ever been put back, and `slipped_under` the
// numbers of the snails that the held letter has been slid under.
pub type Mailbox {
  pub readonly heap: Heap,
  pub readonly snails: List<Snail>,
  pub readonly drops: List<Drop> = [],
  pub readonly ticks: Int = 0,
  pub readonly postman: Postman,
  pub readonly album: Album = Album(),
  hand: Hand = :empty,
  last_dragged: Int? = none,
  returned: Set<Int> = Set(),
  slipped_under: Set<Int> = Set(),
  rng: Rng,
}
  // No snail is ever lost, and none ever dries out.
  claim @snails.size == snail_count
  claim every snail in @snails { snail.moisture.level > 0 }
  claim @postman.is_ahead_of(@heap)
  // The box never overflows, and its letters keep the order that they came in.
  claim @heap.letters.size <= 12
  claim every method { @heap.keeps_order_of(old @heap) }
  // No letter is in both the box and the album, and the postman won't bring one that's been kept.
  claim every kept in @album.lace {
    kept.id < @postman.next_id and every letter in @heap.letters { letter.id != kept.id }
  }
  claim every kept in @album.lace { not @postman.is_collecting(kept.id) }
  // A stamp that's been found stays found, and nothing else touches the lace but these three.
  claim every method {
    every id in old @album.stamps { @album.stamps.has(id) }
  }
  claim every method except [keep, put_back, throw_away] { identical(@album.lace, old @album.lace) }
  // Once a letter has been put back, it only leaves the box by being kept.
  claim every id in @returned { id < @postman.next_id and not @postman.is_collecting(id) }
  claim every method except [put_back] { identical(@returned, old @returned) }
  claim every method except [keep] {
    every before in old @heap.letters {
      not @returned.has(before.id) or any letter in @heap.letters { letter.id == before.id }
    }
  }

// ## Coming back

// Whether this is the mailbox that was saved, in all that the viewer has been promised.
spec fn Mailbox.is_as_saved(self, saved: Saved) -> Bool {
  @heap.letters.size == saved.letters.size
    and (every level, letter in saved.letters {
      @heap.letters[level].id == letter.id
        and @heap.letters[level].pose == letter.pose
        and @heap.letters[level].paper == letter.paper.unfold()
    })
    and @snails.size == saved.snails.size
    and (every number, snail in saved.snails {
      @snails[number].at == snail.at and @snails[number].moisture == snail.moisture
    })
    and @ticks % weather.ticks_per_spell == saved.ticks
    and @postman == saved.postman
    and @last_dragged == saved.last_dragged
    and identical(@returned, saved.returned)
    and identical(@album, saved.album)
}

pub fn Mailbox.save(self) -> Saved {
  claim @is_as_saved(result)

  Saved {
    letters: @heap.letters.map(letter => {
      SavedLetter { id: letter.id, pose: letter.pose, paper: letter.paper.press() }
    }),
    snails: @snails.map(snail => snail.save()),
    ticks: @ticks % weather.ticks_per_spell,
    postman: @postman,
    last_dragged: @last_dragged,
    returned: @returned,
    album: @album,
  }
}

// This is none if what was saved breaks any rule of a mailbox.
pub fn Mailbox.restore(saved: Saved) -> Mailbox? {
  claim if result is some(mailbox) { mailbox.is_as_saved(saved) }

  if saved.snails.size != snail_count or not saved.is_in_range() { return none }
  var heap = Heap()
  for letter in saved.letters {
    if heap.letters.any(lower => lower.id == letter.id) { return none }
    heap.add(Letter(letter.id, letter.pose, letter.paper.unfold()))
  }

  if heap.letters.any(letter => saved.album.has_lace(letter.id)) { return none }
  if not saved.postman.can_resume(heap) { return none }
  if saved.postman.errand is :collecting(id, _) and saved.returned.has(id) { return none }
  Mailbox {
    heap,
    snails: List.filled_by(snail_count, number => Snail.restore(saved.snails[number], number)),
    ticks: saved.ticks,
    postman: saved.postman,
    album: saved.album,
    last_dragged: saved.last_dragged,
    returned: saved.returned,
    rng: random.stream(saved.postman.next_id, saved.ticks),
  }
}
