// What a dragged letter carries: the snails and drops that are on it or in its holes. It slips
// under any others that it meets, and has to remember them, or its next small step would scoop them
// up.
import ./geometry { Point, Pose }
import ./heap { Heap }
import ./rain { Drop }
import ./route { wall_margin }
import ./snail { Snail }

// One step of a drag, for the letter at this level.
pub data Step { level: Int, from: Pose, to: Pose }

// Whether a place would be inside a letter's outline if it lay at this pose, with no other letter's
// paper over it.
spec fn is_on(heap: Heap, level: Int, pose: Pose, at: Point) -> Bool {
  0 <= level < heap.letters.size
    and heap.letters[level].paper.exact_index(pose.exact_local(at)) >= 0
    and heap.is_uncovered(level, at)
}

fn is_aboard(heap: Heap, level: Int, pose: Pose, at: Point) -> Bool {
  claim result == is_on(heap, level, pose, at)

  heap.letters[level].paper.index_at(pose.to_local(at)) is not none
    and (heap.top_at(at) else level) <= level
}

// Whether it's the very same place on the letter, so that no number of steps can add up to a slip.
spec fn Step.keeps_seat(self, at: Point, before: Point) -> Bool {
  @to.exact_local(at) == @from.exact_local(before)
}

spec fn is_against_wall(at: Point) -> Bool { at != at.kept_inside(wall_margin + 1) }

// A passenger keeps its place on the letter, short of a wall. Any other snail is left as it was,
// and is no passenger afterward, so no number of steps can pick it up.
pub spec fn Step.has_moved_snail(
  self,
  heap: Heap,
  snail: Snail,
  is_slipped_under: Bool,
  before: Snail,
  was_slipped_under: Bool,
) -> Bool {
  if is_on(heap, @level, @from, before.at) and not was_slipped_under {
    snail.at == @to.to_mailbox(@from.to_local(before.at)).kept_inside(wall_margin)
      and (@keeps_seat(snail.at, before.at) or is_against_wall(snail.at))
      and snail.moisture == before.moisture
      and not is_slipped_under
  } else {
    identical(snail, before) and (is_slipped_under or not is_on(heap, @level, @to, before.at))
  }
}

// The same goes for a drop, once it has landed.
pub spec fn Step.has_moved_drop(self, heap: Heap, drop: Drop, before: Drop) -> Bool {
  if before.age < rain.fall_time { return drop == before }
  if is_on(heap, @level, @from, before.at) and not before.is_slipped_under {
    drop == Drop { ..before, at: drop.at } and @keeps_seat(drop.at, before.at)
  } else {
    drop == Drop { ..before, is_slipped_under: drop.is_slipped_under }
      and (drop.is_slipped_under or not is_on(heap, @level, @to, before.at))
  }
}

pub fn Step.carry_snails(self, heap: Heap, edit snails: [Snail], edit slipped_under: Set<Int>) {
  claim every number, before in old snails {
    @has_moved_snail(
      heap,
      snails[number],
      slipped_under.has(number),
      before,
      (old slipped_under).has(number),
    )
  }

  for number in 0..snails.size {
    invariant every other, before in old snails {
      (is_slipped, was_slipped) = (slipped_under.has(other), (old slipped_under).has(other))
      if other < number {
        @has_moved_snail(heap, snails[other], is_slipped, before, was_slipped)
      } else {
        identical(snails[other], before) and is_slipped == was_slipped
      }
    }

    edit snail = snails[number]
    if is_aboard(heap, @level, @from, snail.at) and not slipped_under.has(number) {
      snail.ride(@from, @to)
    } else if is_aboard(heap, @level, @to, snail.at) {
      slipped_under.add(number)
    }
  }
}

pub fn Step.carry_drops(self, heap: Heap, edit drops: [Drop]) {
  claim every number, before in old drops { @has_moved_drop(heap, drops[number], before) }

  for edit drop in drops {
    if not drop.has_landed() { continue }
    if is_aboard(heap, @level, @from, drop.at) and not drop.is_slipped_under {
      drop.at = @to.to_mailbox(@from.to_local(drop.at))
    } else if is_aboard(heap, @level, @to, drop.at) {
      drop.is_slipped_under = true
    }
  }
}
