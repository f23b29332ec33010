// What any test may do to a mailbox: run it, list what's in it, and save it and read it back.
import json
import ./mailbox { Mailbox }
import ./saved { Saved }
import ./weather { ticks_per_second }

pub fn run_ticks(edit mailbox: Mailbox, ticks: Int) {
  for _ in 0..ticks { mailbox.tick() }
}

pub fn run_seconds(edit mailbox: Mailbox, seconds: Int) {
  run_ticks(edit mailbox, seconds * ticks_per_second)
}

pub fn after_seconds(take mailbox: Mailbox, seconds: Int) -> Mailbox {
  run_seconds(edit mailbox, seconds)
  mailbox
}

// These go from the bottom up.
pub fn letter_ids(mailbox: Mailbox) -> List<Int> { mailbox.heap.letters.map(letter => letter.id) }

// The newest comes first.
pub fn lace_ids(mailbox: Mailbox) -> List<Int> { mailbox.album.lace.map(kept => kept.id) }

pub fn text_of(mailbox: Mailbox) -> Text { json.encode(mailbox.save()) }

pub fn read(text: Str) -> Mailbox? { Mailbox.restore(try json.try_decode<Saved>(text)) }

pub fn come_back(mailbox: Mailbox) -> Mailbox {
  read(text_of(mailbox)) else panic("a real mailbox couldn't be read")
}

pub fn is_same(a: Mailbox, b: Mailbox) -> Bool {
  (a.heap, a.snails, a.drops, a.postman, a.album) == (b.heap, b.snails, b.drops, b.postman, b.album)
}
