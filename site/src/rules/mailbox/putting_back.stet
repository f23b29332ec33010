// Putting a kept letter back in the box.
part of mailbox

pub data BoxIsFull {}

// Whether this letter is on top of the heap, straight, clean and in the middle, with the others as
// they were.
spec fn Mailbox.has_put_back(self, before: Mailbox, kept: Lace) -> Bool {
  top = @heap.letters.last() else return false
  top.id == kept.id
    and top.paper == kept.paper.unfold()
    and top.pose.center == origin
    and (top.pose.is_reversed, top.pose.lean, top.pose.sine) == (false, 0, 0)
    and top.film.slime.all(level => level == 0)
    and top.film.damp.all(level => level == 0)
    and @heap.letters == before.heap.letters + [top]
    and @heap.floor == before.heap.floor
}

// Lays a kept letter on top of the heap. Like the postman's, it slips under the snails and drops.
pub fn Mailbox.put_back(edit self, id: Int) {
  require @album.has_lace(id)
  claim fails == (old @heap.letters.size == 12)
  claim if fails {
    identical(self, old self)
  } else {
    identical(self, Mailbox { ..old self, heap: @heap, album: @album, returned: @returned })
      and (every other: Int {
        @returned.has(other) == (other == id or old @returned.has(other))
      })
      and (every kept in old @album.lace { kept.id != id or @has_put_back(old self, kept) })
      and @album.lace == (old @album.lace).filter(kept => kept.id != id)
      and @album.stamps == old @album.stamps
  }

  // Whatever happens, no snail is disturbed, and no kept letter is lost.
  claim identical(@snails, old @snails)
  claim every kept in old @album.lace {
    @album.lace.has(kept) or any letter in @heap.letters {
      letter.id == kept.id and letter.paper == kept.paper.unfold()
    }
  }

  if @heap.letters.size >= capacity { fail BoxIsFull {} }
  kept = @album.lace.first_where(kept => kept.id == id) else panic("it's in the album")
  @heap.add(Letter(id, Pose(origin), kept.paper.unfold()))
  @album.remove(id)
  @returned.add(id)
}
