// Taking hold of a letter, dragging it and letting go.
part of mailbox

// Whether just one letter has been moved, with its holes, its trails and its passengers.
spec fn Mailbox.is_shifted(self, before: Mailbox, level: Int) -> Bool {
  if not (0 <= level < @heap.letters.size == before.heap.letters.size) { return false }
  step = Step { level, from: before.heap.letters[level].pose, to: @heap.letters[level].pose }
  (every other, letter in before.heap.letters {
    identical(
      @heap.letters[other],
      if other == level { Letter { ..letter, pose: step.to } } else { letter },
    )
  })
    and (every number, snail in before.snails {
      (is_slipped, was_slipped) = (@slipped_under.has(number), before.slipped_under.has(number))
      step.has_moved_snail(before.heap, @snails[number], is_slipped, snail, was_slipped)
    })
    and @drops.size == before.drops.size
    and every number, drop in before.drops {
      step.has_moved_drop(before.heap, @drops[number], drop)
    }
}

// This doesn't make it the last one dragged, or stop a postman who has started pulling.
pub fn Mailbox.take_hold(edit self, grip: Grip) {
  claim identical(self, Mailbox { ..old self, hand: :holding(grip.id) })

  @hand = :holding(grip.id)
}

// This does nothing if the postman has the letter.
pub fn Mailbox.drag(edit self, grip: Grip, to: Point) {
  claim if old @heap.level_of(grip.id) is some(level) and not old @postman.is_holding(grip.id) {
    @is_shifted(old self, level) and @hand == :moving(grip.id) and @last_dragged == grip.id
  } else {
    identical(self, old self)
  }

  level = @heap.level_of(grip.id) else return
  if @postman.is_holding(grip.id) { return }
  (@hand, @last_dragged) = (:moving(grip.id), grip.id)
  @shift(level, grip.pull(@heap.letters[level], to))
}

// Ends a drag, and tempts the snails near its letter's glue. The next drag carries whatever is on
// its letter by then.
pub fn Mailbox.let_go(edit self) {
  claim @slipped_under.is_empty() and every drop in @drops { not drop.is_slipped_under }
  claim identical(@heap, old @heap) and @hand == :empty and @last_dragged == old @last_dragged
  claim if old @hand is :moving(id) and @heap.level_of(id) is some(level) {
    every number, before in old @snails { @snails[number].has_heeded_glue(before, @heap, level) }
  } else {
    identical(@snails, old @snails)
  }

  if @hand is :moving(id) and @heap.level_of(id) is some(level) {
    crowd.lure(edit @snails, @heap, level)
  }

  @hand = :empty
  @slipped_under.clear()
  for edit drop in @drops { drop.is_slipped_under = false }
}

fn Mailbox.shift(edit self, level: Int, to: Pose) {
  claim @is_shifted(old self, level)

  step = Step { level, from: @heap.letters[level].pose, to }
  step.carry_snails(@heap, edit @snails, edit @slipped_under)
  step.carry_drops(@heap, edit @drops)
  @heap.slide(level, to)
}
