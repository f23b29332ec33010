// Everything in the mailbox, and the rules that always hold of it. Each thing that can happen to it
// is a part, in mailbox/. Nothing here needs a GPU.
import random { Rng }
import shading { Vec2, noise, vec2 }
import ./album { Album, Lace }
import ./crowd
import ./design { Design }
import ./geometry { Point, Pose, mm, origin }
import ./grip { Grip, grip_at }
import ./heap { Heap, Letter, capacity }
import ./mill
import ./passengers { Step }
import ./post { Postman, Spared }
import ./rain { Drop }
import ./saved { Saved, SavedLetter }
import ./smell
import ./snail { Snail }
import ./water { Amount }
import ./weather

part mailbox/opening
part mailbox/ticking
part mailbox/dragging
part mailbox/keeping
part mailbox/putting_back
part mailbox/coming_back

pub const snail_count = 48

// What the viewer is doing to a letter.
type Hand = empty | holding(id: Int) | moving(id: Int)

fn Hand.letter(self) -> Int? {
  if self is :holding(id) | :moving(id) { id } else { none }
}

// `returned` has the ids of all the letters that have ever been put back, and `slipped_under` the
// numbers of the snails that the held letter has been slid under.
pub type Mailbox {
  pub readonly heap: Heap,
  pub readonly snails: List<Snail>,
  pub readonly drops: List<Drop> = [],
  pub readonly ticks: Int = 0,
  pub readonly postman: Postman,
  pub readonly album: Album = Album(),
  hand: Hand = :empty,
  last_dragged: Int? = none,
  returned: Set<Int> = Set(),
  slipped_under: Set<Int> = Set(),
  rng: Rng,
}
  // No snail is ever lost, and none ever dries out.
  claim @snails.size == snail_count
  claim every snail in @snails { snail.moisture.level > 0 }
  claim @postman.is_ahead_of(@heap)
  // The box never overflows, and its letters keep the order that they came in.
  claim @heap.letters.size <= 12
  claim every method { @heap.keeps_order_of(old @heap) }
  // No letter is in both the box and the album, and the postman won't bring one that's been kept.
  claim every kept in @album.lace {
    kept.id < @postman.next_id and every letter in @heap.letters { letter.id != kept.id }
  }
  claim every kept in @album.lace { not @postman.is_collecting(kept.id) }
  // A stamp that's been found stays found, and nothing else touches the lace but these three.
  claim every method {
    every id in old @album.stamps { @album.stamps.has(id) }
  }
  claim every method except [keep, put_back, throw_away] { identical(@album.lace, old @album.lace) }
  // Once a letter has been put back, it only leaves the box by being kept.
  claim every id in @returned { id < @postman.next_id and not @postman.is_collecting(id) }
  claim every method except [put_back] { identical(@returned, old @returned) }
  claim every method except [keep] {
    every before in old @heap.letters {
      not @returned.has(before.id) or any letter in @heap.letters { letter.id == before.id }
    }
  }
