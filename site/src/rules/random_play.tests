// Whatever the viewer does to a mailbox, in any order.
import ./geometry { Point, Pose, mm, origin }
import ./grip { Grip }
import ./heap { Letter }
import ./helpers { come_back, run_ticks }
import ./mailbox { Mailbox, count_all_as_put_back }
import ./paper { Paper }
import ./post
import ./samples { graze_until, with_nine_letters }

// Places are in steps of 2 mm, so they go past the walls. An id may be of a letter that has gone.
type Move =
  | take_hold(id: u8)
  | pull(id: u8, x: i8, y: i8)
  | let_go
  | drip(x: i8, y: i8)
  | send_for_post
  | pass(ticks: u8)

type Moves = List<Move> where it.size <= 20

fn place(x: i8, y: i8) -> Point { Point { x: Int(x) * 2 * mm, y: Int(y) * 2 * mm } }

fn make(edit mailbox: Mailbox, move: Move) {
  match move {
    :take_hold(id) => mailbox.take_hold(Grip { id: 3 + Int(id) % 10, local: origin })
    :pull(id, x, y) => {
      mailbox.drag(
        Grip { id: 3 + Int(id) % 10, local: Point { x: 60 * mm, y: 40 * mm } },
        place(x, y),
      )
    }
    :let_go => mailbox.let_go()
    :drip(x, y) => mailbox.flick(origin, place(x, y))
    :send_for_post => mailbox.send_for_post()
    :pass(ticks) => run_ticks(edit mailbox, ticks)
  }
}

// The proofs say nothing of a call that panics, or of the walls.
test "whatever the viewer does while the postman is at work, everything stays in the box" (
  moves: Moves,
) {
  set_time_limit(3m)
  var mailbox = with_nine_letters()
  mailbox.send_for_post()
  for move in moves {
    make(edit mailbox, move)
    expect mailbox.heap.letters.size == post.swap_threshold
    expect mailbox.snails.all(snail => snail.at == snail.at.kept_inside(5 * mm))
    expect mailbox.drops.all(drop => drop.at.is_within(mm, drop.at.kept_inside(0)))
  }
}

type Chore = move(Move) | keep(level: u8) | put_back(place: u8) | throw_away(place: u8) | come_back

type Chores = List<Chore> where it.size <= 12

// A real mailbox that was turned away as damaged would cost the viewer the whole album.
test "whatever the viewer does, the mailbox can be come back to, and the lace is as it was kept" (
  chores: Chores,
  were_all_put_back: Bool,
) {
  set_time_limit(3m)
  var mailbox = with_nine_letters(), taken = List<(Int, Paper)>()
  for id in [11, 10] { graze_until(edit mailbox, id, 50) }
  if were_all_put_back { count_all_as_put_back(edit mailbox) }
  mailbox.send_for_post()
  for chore in chores + [:come_back] {
    match chore {
      :move(move) => make(edit mailbox, move)
      :keep(level) => {
        letters = copy mailbox.heap.letters
        at = letters[letters.size - 1 - Int(level) % 3].pose.center
        kept = mailbox.keep(at) catch _ { none }
        if letters.first_where(letter => letter.id == kept) is some(letter) {
          taken.insert(0, (letter.id, letter.paper))
        }
      }
      :put_back(place) => if not taken.is_empty() {
        (id, paper) = taken.remove(Int(place) % taken.size)
        mailbox.put_back(id)
        expect mailbox.heap.letters.last() == Letter(id, Pose(origin), paper)
      }
      :throw_away(place) => if Int(place) < taken.size {
        mailbox.throw_away(taken.remove(Int(place)).0)
      }
      :come_back => mailbox = Mailbox.restore(mailbox.save()) else panic("it was turned away")
    }
  }

  expect mailbox.album.lace.map(kept => (kept.id, kept.paper.unfold())) == taken
}
