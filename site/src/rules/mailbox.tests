// Only this module's tests can change a mailbox's fields, so the others do that through these. The
// mailbox's own tests are in mailbox/, beside the parts that they test.
import ./helpers { letter_ids }

pub fn with_no_letters() -> Mailbox { Mailbox { ..Mailbox(3), heap: Heap(), postman: Postman(0) } }

// The postman's next letter has the id after this one's.
pub fn lay_on_top(edit mailbox: Mailbox, take letter: Letter) {
  mailbox.postman = Postman(letter.id + 1)
  mailbox.heap.add(letter)
}

pub fn bite(edit mailbox: Mailbox, at: Point) { mailbox.heap.bite(at) }

// Snail 0 seals itself in at the first place, and snail 1 is awake at the second.
pub fn seat_two_snails(edit mailbox: Mailbox, sealed_at: Point, awake_at: Point) {
  mailbox.snails[0] = Snail(sealed_at, 0, 100)
  mailbox.snails[0].tick(edit mailbox.heap, edit mailbox.rng)
  mailbox.snails[1] = Snail(awake_at, 0, 700)
}

pub fn count_all_as_put_back(edit mailbox: Mailbox) {
  mailbox.returned = Set.of(letter_ids(mailbox))
}
