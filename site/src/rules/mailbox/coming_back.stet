// Saving a mailbox, and coming back to it.
part of mailbox

// Whether this is the mailbox that was saved, in all that the viewer has been promised.
spec fn Mailbox.is_as_saved(self, saved: Saved) -> Bool {
  @heap.letters.size == saved.letters.size
    and (every level, letter in saved.letters {
      @heap.letters[level].id == letter.id
        and @heap.letters[level].pose == letter.pose
        and @heap.letters[level].paper == letter.paper.unfold()
    })
    and @snails.size == saved.snails.size
    and (every number, snail in saved.snails {
      @snails[number].at == snail.at and @snails[number].moisture == snail.moisture
    })
    and @ticks % weather.ticks_per_spell == saved.ticks
    and @postman == saved.postman
    and @last_dragged == saved.last_dragged
    and identical(@returned, saved.returned)
    and identical(@album, saved.album)
}

pub fn Mailbox.save(self) -> Saved {
  claim @is_as_saved(result)

  Saved {
    letters: @heap.letters.map(letter => {
      SavedLetter { id: letter.id, pose: letter.pose, paper: letter.paper.press() }
    }),
    snails: @snails.map(snail => snail.save()),
    ticks: @ticks % weather.ticks_per_spell,
    postman: @postman,
    last_dragged: @last_dragged,
    returned: @returned,
    album: @album,
  }
}

pub fn Mailbox.restore(saved: Saved) -> Mailbox? {
  claim if result is some(mailbox) { mailbox.is_as_saved(saved) }

  if not saved.is_acceptable() { return none }
  var heap = Heap()
  for level, letter in saved.letters {
    invariant heap.letters.size == level and every lower in 0..level {
      (laid, was) = (heap.letters[lower], saved.letters[lower])
      laid.id == was.id and laid.pose == was.pose and laid.paper == was.paper.unfold()
    }

    heap.add(Letter(letter.id, letter.pose, letter.paper.unfold()))
  }

  Mailbox {
    heap,
    snails: List.filled_by(snail_count, number => Snail.restore(saved.snails[number], number)),
    ticks: saved.ticks,
    postman: saved.postman,
    album: saved.album,
    last_dragged: saved.last_dragged,
    returned: saved.returned,
    rng: random.stream(saved.postman.next_id, saved.ticks),
  }
}
