import ./helpers { come_back, letter_ids, run_seconds, run_ticks }
import ./paper { Paper }
import ./samples { graze_until, uncover_stamp, with_nine_letters }

// Only this module's tests can change a mailbox's fields, so samples.tests does that through these.

pub fn with_no_letters() -> Mailbox { Mailbox { ..Mailbox(3), heap: Heap(), postman: Postman(0) } }

// The postman's next letter has the id after this one's.
pub fn lay_on_top(edit mailbox: Mailbox, take letter: Letter) {
  mailbox.postman = Postman(letter.id + 1)
  mailbox.heap.add(letter)
}

pub fn bite(edit mailbox: Mailbox, at: Point) { mailbox.heap.bite(at) }

// Snail 0 seals itself in at the first place, and snail 1 is awake at the second.
pub fn seat_two_snails(edit mailbox: Mailbox, sealed_at: Point, awake_at: Point) {
  mailbox.snails[0] = Snail(sealed_at, 0, 100)
  mailbox.snails[0].tick(edit mailbox.heap, edit mailbox.rng)
  mailbox.snails[1] = Snail(awake_at, 0, 700)
}

test "the postman leaves the laciest letter if it's the last one that was dragged" {
  var mailbox = with_nine_letters()
  laciest =
    copy mailbox.heap.letters.max_by(letter => letter.paper.share_eaten()) else panic("empty")
  is_dragged = each(false, true)
  if is_dragged {
    mailbox.drag(Grip { id: laciest.id, local: origin }, laciest.pose.center)
  }

  mailbox.let_go()
  mailbox.send_for_post()
  run_seconds(edit mailbox, 5)
  expect (mailbox.heap.level_of(laciest.id) is not none) == is_dragged
}

fn middle_grip(letter: Letter) -> Grip { Grip { id: letter.id, local: origin } }

// The letters are ranked from the most eaten.
test "the postman takes the most eaten letter that's neither in the hand nor the last dragged" {
  set_time_limit(3m)
  var mailbox = with_nine_letters()
  ranked = copy mailbox.heap.letters.sorted_by(letter => -letter.paper.share_eaten())
  (dragged, held, is_let_go) = (each(0..3), each(0..3), each(false, true))
  mailbox.drag(middle_grip(ranked[dragged]), ranked[dragged].pose.center.ahead(0, mm))
  mailbox.let_go()
  mailbox.take_hold(middle_grip(ranked[held]))
  if is_let_go { mailbox.let_go() }
  mailbox.send_for_post()
  run_seconds(edit mailbox, 3)

  taken = [0, 1, 2].first_where(rank => rank != dragged and (is_let_go or rank != held))
  for rank, letter in ranked {
    expect (mailbox.heap.level_of(letter.id) is none) == (rank == taken)
  }
}

test "once the postman has started pulling, it's too late to take hold" {
  var mailbox = with_nine_letters()
  mailbox.send_for_post()
  mailbox.tick()
  :collecting(id, _) = copy mailbox.postman.errand else panic("he hasn't come")
  mailbox.take_hold(Grip { id, local: origin })
  mailbox.drag(Grip { id, local: origin }, origin)
  run_seconds(edit mailbox, 2)
  expect mailbox.heap.level_of(id) is none

  before = copy mailbox.snails
  mailbox.let_go()
  expect mailbox.snails == before
}

test "a stamp that's uncovered just as the postman goes out of the door still counts" {
  var mailbox = with_nine_letters()
  mailbox.send_for_post()
  run_seconds(edit mailbox, 2)
  :collecting(id, _) = copy mailbox.postman.errand else panic("he isn't collecting")
  expect not mailbox.album.stamps.has(id)
  uncover_stamp(edit mailbox, id)
  mailbox.tick()
  expect mailbox.heap.level_of(id) is none and mailbox.album.stamps.has(id)
}

// ## Anything at all

// Places are in steps of 2 mm, so they go past the walls. An id may be of a letter that has gone.
type Move =
  | take_hold(id: u8)
  | pull(id: u8, x: i8, y: i8)
  | let_go
  | drip(x: i8, y: i8)
  | send_for_post
  | pass(ticks: u8)

type Moves = List<Move> where it.size <= 20

fn place(x: i8, y: i8) -> Point { Point { x: Int(x) * 2 * mm, y: Int(y) * 2 * mm } }

fn make(edit mailbox: Mailbox, move: Move) {
  match move {
    :take_hold(id) => mailbox.take_hold(Grip { id: 3 + Int(id) % 10, local: origin })
    :pull(id, x, y) => {
      mailbox.drag(
        Grip { id: 3 + Int(id) % 10, local: Point { x: 60 * mm, y: 40 * mm } },
        place(x, y),
      )
    }
    :let_go => mailbox.let_go()
    :drip(x, y) => mailbox.flick(origin, place(x, y))
    :send_for_post => mailbox.send_for_post()
    :pass(ticks) => run_ticks(edit mailbox, ticks)
  }
}

// The proofs say nothing of a call that panics, or of the walls.
test "whatever the viewer does while the postman is at work, everything stays in the box" (
  moves: Moves,
) {
  set_time_limit(3m)
  var mailbox = with_nine_letters()
  mailbox.send_for_post()
  for move in moves {
    make(edit mailbox, move)
    expect mailbox.heap.letters.size == post.most_letters
    expect mailbox.snails.all(snail => snail.at == snail.at.kept_inside(5 * mm))
    expect mailbox.drops.all(drop => drop.at.is_within(mm, drop.at.kept_inside(0)))
  }
}

type Chore = move(Move) | keep(level: u8) | put_back(place: u8) | throw_away(place: u8) | come_back

type Chores = List<Chore> where it.size <= 12

// A real mailbox that was turned away as damaged would cost the viewer the whole album.
test "whatever the viewer does, the mailbox can be come back to, and the lace is as it was kept" (
  chores: Chores,
  were_all_put_back: Bool,
) {
  set_time_limit(3m)
  var mailbox = with_nine_letters(), taken = List<(Int, Paper)>()
  for id in [11, 10] { graze_until(edit mailbox, id, 50) }
  if were_all_put_back { mailbox.returned = Set.of(letter_ids(mailbox)) }
  mailbox.send_for_post()
  for chore in chores + [:come_back] {
    match chore {
      :move(move) => make(edit mailbox, move)
      :keep(level) => {
        letters = copy mailbox.heap.letters
        at = letters[letters.size - 1 - Int(level) % 3].pose.center
        kept = mailbox.keep(at) catch _ { none }
        if letters.first_where(letter => letter.id == kept) is some(letter) {
          taken.insert(0, (letter.id, letter.paper))
        }
      }
      :put_back(place) => if not taken.is_empty() {
        (id, paper) = taken.remove(Int(place) % taken.size)
        mailbox.put_back(id)
        expect mailbox.heap.letters.last() == Letter(id, Pose(origin), paper)
      }
      :throw_away(place) => if Int(place) < taken.size {
        mailbox.throw_away(taken.remove(Int(place)).0)
      }
      :come_back => mailbox = Mailbox.restore(mailbox.save()) else panic("it was turned away")
    }
  }

  expect mailbox.album.lace.map(kept => (kept.id, kept.paper.unfold())) == taken
}
