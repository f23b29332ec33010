import ./helpers { come_back, is_same, lace_ids, letter_ids, run_seconds, run_ticks }
import ./paper { Paper }
import ./samples {
  graze_until, in_row, on_yellow, row_of_cards, uncover_stamp, with_nine_letters, with_yellow_kept,
  with_yellow_lace, yellow_id, yellow_level,
}

// Only this module's tests can change a mailbox's fields, so samples.tests does that through these.

pub fn with_no_letters() -> Mailbox { Mailbox { ..Mailbox(3), heap: Heap(), postman: Postman(0) } }

// The postman's next letter has the id after this one's.
pub fn lay_on_top(edit mailbox: Mailbox, take letter: Letter) {
  mailbox.postman = Postman(letter.id + 1)
  mailbox.heap.add(letter)
}

pub fn bite(edit mailbox: Mailbox, at: Point) { mailbox.heap.bite(at) }

// Snail 0 seals itself in at the first place, and snail 1 is awake at the second.
pub fn seat_two_snails(edit mailbox: Mailbox, sealed_at: Point, awake_at: Point) {
  mailbox.snails[0] = Snail(sealed_at, 0, 100)
  mailbox.snails[0].tick(edit mailbox.heap, edit mailbox.rng)
  mailbox.snails[1] = Snail(awake_at, 0, 700)
}

test "the postman leaves the laciest letter if it's the last one that was dragged" {
  var mailbox = with_nine_letters()
  laciest =
    copy mailbox.heap.letters.max_by(letter => letter.paper.share_eaten()) else panic("empty")
  is_dragged = each(false, true)
  if is_dragged {
    mailbox.drag(Grip { id: laciest.id, local: origin }, laciest.pose.center)
  }

  mailbox.let_go()
  mailbox.send_for_post()
  run_seconds(edit mailbox, 5)
  expect (mailbox.heap.level_of(laciest.id) is not none) == is_dragged
}

fn middle_grip(letter: Letter) -> Grip { Grip { id: letter.id, local: origin } }

// The letters are ranked from the most eaten.
test "the postman takes the most eaten letter that's neither in the hand nor the last dragged" {
  set_time_limit(3m)
  var mailbox = with_nine_letters()
  ranked = copy mailbox.heap.letters.sorted_by(letter => -letter.paper.share_eaten())
  (dragged, held, is_let_go) = (each(0..3), each(0..3), each(false, true))
  mailbox.drag(middle_grip(ranked[dragged]), ranked[dragged].pose.center.ahead(0, mm))
  mailbox.let_go()
  mailbox.take_hold(middle_grip(ranked[held]))
  if is_let_go { mailbox.let_go() }
  mailbox.send_for_post()
  run_seconds(edit mailbox, 3)

  taken = [0, 1, 2].first_where(rank => rank != dragged and (is_let_go or rank != held))
  for rank, letter in ranked {
    expect (mailbox.heap.level_of(letter.id) is none) == (rank == taken)
  }
}

test "once the postman has started pulling, it's too late to take hold" {
  var mailbox = with_nine_letters()
  mailbox.send_for_post()
  mailbox.tick()
  :collecting(id, _) = copy mailbox.postman.errand else panic("he hasn't come")
  mailbox.take_hold(Grip { id, local: origin })
  mailbox.drag(Grip { id, local: origin }, origin)
  run_seconds(edit mailbox, 2)
  expect mailbox.heap.level_of(id) is none

  before = copy mailbox.snails
  mailbox.let_go()
  expect mailbox.snails == before
}

test "a stamp that's uncovered just as the postman goes out of the door still counts" {
  var mailbox = with_nine_letters()
  mailbox.send_for_post()
  run_seconds(edit mailbox, 2)
  :collecting(id, _) = copy mailbox.postman.errand else panic("he isn't collecting")
  expect not mailbox.album.stamps.has(id)
  uncover_stamp(edit mailbox, id)
  mailbox.tick()
  expect mailbox.heap.level_of(id) is none and mailbox.album.stamps.has(id)
}

// ## Putting back

test "the yellow letter goes back straight, in the middle and on top, with its holes and no slime" {
  var mailbox = with_yellow_lace()
  mailbox.heap.spill(on_yellow, :water(20 * mm))
  was = copy mailbox.heap.letters[yellow_level]
  expect was.film.slime.any(level => level > 0) and was.film.damp.any(level => level > 0)
  _ = mailbox.keep(on_yellow)
  before = copy mailbox
  mailbox.put_back(yellow_id)

  letter = mailbox.heap.letters[6]
  expect letter_ids(mailbox) == [3, 4, 5, 7, 8, 9, yellow_id] and mailbox.album.lace.is_empty()
  expect mailbox.heap.letters[..6] == before.heap.letters and letter.paper == was.paper
  expect letter.pose.center == origin and letter.pose.angle() == 0
  expect letter.film.slime.all(level => level == 0) and letter.film.damp.all(level => level == 0)
  for y in -47..47 {
    for x in -72..72 {
      at = Point { x: x * mm, y: y * mm }
      is_hole = was.paper.cell_at(at).layers == 0
      expect mailbox.heap.top_at(at) == if is_hole { before.heap.top_at(at) } else { some(6) }
    }
  }
}

test "a letter that's put back slips under snails and drops, and carries them when it's dragged" {
  var mailbox = with_yellow_kept()
  mailbox.drops = [Drop { from: origin, at: origin, water: 900, age: rain.fall_time }]
  before = copy mailbox
  mailbox.put_back(yellow_id)
  expect mailbox.snails == before.snails and mailbox.drops == before.drops
  expect mailbox.snails[0].moisture.is_sealed and not mailbox.snails[1].moisture.is_sealed

  shift = Point { x: 30 * mm, y: 0 }
  mailbox.drag(Grip { id: yellow_id, local: origin }, shift)
  expect mailbox.drops[0].at == shift
  for number in [0, 1] {
    expect mailbox.snails[number].at == before.snails[number].at.plus(shift)
    expect mailbox.snails[number].moisture == before.snails[number].moisture
  }
}

test "putting back the second of three leaves the first and the third, in that order" {
  var mailbox = row_of_cards([500, 600, 700])
  for id in [0, 2, 1] { _ = mailbox.keep(in_row(id)) }
  before = copy mailbox.album.lace
  mailbox.put_back(2)
  expect mailbox.album.lace == [before[0], before[2]] and lace_ids(mailbox) == [1, 0]
  expect letter_ids(mailbox) == [2] and mailbox.heap.letters[0].paper.eaten == 700
}

test "a letter that's put back is eaten further, and is kept again with its old and new holes" {
  set_time_limit(3m)
  var mailbox = Mailbox(3)
  graze_until(edit mailbox, 9, 55)
  first = copy mailbox.heap.letters[6].paper
  _ = mailbox.keep(origin)
  graze_until(edit mailbox, 8, 50)
  expect mailbox.keep(mailbox.heap.letters[5].pose.center) == 8
  mailbox.put_back(9)
  for second in 0..60 {
    if mailbox.heap.letters[5].paper.share_eaten() >= 0.6 { break }
    mailbox.flick(origin, origin.ahead(F32(second), 30 * mm))
    run_seconds(edit mailbox, 1)
  }

  letter = copy mailbox.heap.letters[5]
  expect letter.paper.share_eaten() >= 0.6 and mailbox.is_ready(letter)
  expect mailbox.keep(origin) == 9 and lace_ids(mailbox) == [9, 8]
  second = mailbox.album.lace[0].paper.unfold()
  expect second == letter.paper and second.edible == first.edible
  for index, cell in first.cells { expect second.cells[index].layers <= cell.layers }
  expect second.cells.count(cell => cell.layers == 0) > first.cells.count(cell => cell.layers == 0)
}

// The box has this many cards, of which number 5 is the most eaten, and then number 7. The album
// has numbers 1 and 0, which are more eaten still.
fn with_two_kept(in_box: Int) -> Mailbox {
  eaten = [900, 950, 100, 100, 100, 700, 100, 600] + List.filled(in_box - 6, 100)
  var mailbox = row_of_cards(eaten)
  for id in 0..2 { _ = mailbox.keep(in_row(id)) }
  mailbox
}

fn call_postman(edit mailbox: Mailbox) {
  mailbox.send_for_post()
  run_seconds(edit mailbox, 5)
}

test "the postman spares both the last letter dragged and one that's been put back since" {
  var mailbox = with_two_kept(8)
  mailbox.drag(Grip { id: 5, local: origin }, in_row(5))
  mailbox.let_go()
  mailbox.put_back(0)
  call_postman(edit mailbox)
  expect letter_ids(mailbox) == [2, 3, 4, 5, 6, 8, 9, 0, 10]

  mailbox.drag(Grip { id: 2, local: origin }, in_row(1))
  mailbox.let_go()
  call_postman(edit mailbox)
  expect letter_ids(mailbox) == [2, 3, 4, 6, 8, 9, 0, 10, 11]
}

test "two letters that are put back outlast a drag, a reload and eleven calls" {
  set_time_limit(3m)
  var mailbox = with_nine_letters()
  for (id, percent) in [(11, 66), (10, 64)] {
    graze_until(edit mailbox, id, percent)
    expect mailbox.keep(mailbox.heap.letters[id - 3].pose.center) == id
  }

  graze_until(edit mailbox, 9, 56)
  for id in [11, 10] { mailbox.put_back(id) }
  call_postman(edit mailbox)
  expect letter_ids(mailbox) == [3, 4, 5, 6, 7, 8, 11, 10, 12]

  mailbox.drag(Grip { id: 12, local: origin }, origin)
  mailbox = come_back(mailbox)
  for _ in 0..10 { call_postman(edit mailbox) }
  expect mailbox.postman.next_id == 23 and [11, 10].all(id => letter_ids(mailbox).has(id))
}

fn expect_box_is_full(mailbox: Mailbox, id: Int) {
  var tried = copy mailbox
  expect tried.put_back(id) fails BoxIsFull {}
  expect is_same(tried, mailbox) and tried.last_dragged == mailbox.last_dragged
}

test "a thirteenth letter is refused, until one has been kept" {
  var mailbox = with_two_kept(11)
  mailbox.put_back(1)
  expect_box_is_full(mailbox, 0)
  expect mailbox.keep(in_row(5)) == 5
  mailbox.put_back(0)
  expect letter_ids(mailbox) == [2, 3, 4, 6, 7, 8, 9, 10, 11, 12, 1, 0] and lace_ids(mailbox) == [5]
}

// He collects for 120 ticks after his first, and then delivers for as many.
test "the postman's letter counts toward the twelve, and he finishes around one that's put back" {
  var mailbox = with_two_kept(11)
  ticks = each(1, 120, 121, 240)
  mailbox.send_for_post()
  run_ticks(edit mailbox, ticks)
  mailbox.put_back(1)
  expect mailbox.postman.errand != :away
  expect_box_is_full(mailbox, 0)
  run_seconds(edit mailbox, 5)
  on_top: List<Int> = if ticks <= 120 { [1, 13] } else { [13, 1] }
  expect letter_ids(mailbox) == [2, 3, 4, 6, 7, 8, 9, 10, 11, 12] + on_top
}

test "a stamp counts once, however often its letter is put back and kept" {
  var mailbox = Mailbox(3)
  graze_until(edit mailbox, 9, 60)
  _ = mailbox.keep(origin)
  mailbox.put_back(9)
  expect mailbox.album.stamps.is_empty()
  uncover_stamp(edit mailbox, 9)
  for _ in 0..2 {
    run_seconds(edit mailbox, 1)
    expect mailbox.album.stamps == Set.of([9]) and mailbox.keep(origin) == 9
    mailbox.put_back(9)
  }
}

// ## Anything at all

// Places are in steps of 2 mm, so they go past the walls. An id may be of a letter that has gone.
type Move =
  | take_hold(id: u8)
  | pull(id: u8, x: i8, y: i8)
  | let_go
  | drip(x: i8, y: i8)
  | send_for_post
  | pass(ticks: u8)

type Moves = List<Move> where it.size <= 20

fn place(x: i8, y: i8) -> Point { Point { x: Int(x) * 2 * mm, y: Int(y) * 2 * mm } }

fn make(edit mailbox: Mailbox, move: Move) {
  match move {
    :take_hold(id) => mailbox.take_hold(Grip { id: 3 + Int(id) % 10, local: origin })
    :pull(id, x, y) => {
      mailbox.drag(
        Grip { id: 3 + Int(id) % 10, local: Point { x: 60 * mm, y: 40 * mm } },
        place(x, y),
      )
    }
    :let_go => mailbox.let_go()
    :drip(x, y) => mailbox.flick(origin, place(x, y))
    :send_for_post => mailbox.send_for_post()
    :pass(ticks) => run_ticks(edit mailbox, ticks)
  }
}

// The proofs say nothing of a call that panics, or of the walls.
test "whatever the viewer does while the postman is at work, everything stays in the box" (
  moves: Moves,
) {
  set_time_limit(3m)
  var mailbox = with_nine_letters()
  mailbox.send_for_post()
  for move in moves {
    make(edit mailbox, move)
    expect mailbox.heap.letters.size == post.most_letters
    expect mailbox.snails.all(snail => snail.at == snail.at.kept_inside(5 * mm))
    expect mailbox.drops.all(drop => drop.at.is_within(mm, drop.at.kept_inside(0)))
  }
}

type Chore = move(Move) | keep(level: u8) | put_back(place: u8) | throw_away(place: u8) | come_back

type Chores = List<Chore> where it.size <= 12

// A real mailbox that was turned away as damaged would cost the viewer the whole album.
test "whatever the viewer does, the mailbox can be come back to, and the lace is as it was kept" (
  chores: Chores,
  were_all_put_back: Bool,
) {
  set_time_limit(3m)
  var mailbox = with_nine_letters(), taken = List<(Int, Paper)>()
  for id in [11, 10] { graze_until(edit mailbox, id, 50) }
  if were_all_put_back { mailbox.returned = Set.of(letter_ids(mailbox)) }
  mailbox.send_for_post()
  for chore in chores + [:come_back] {
    match chore {
      :move(move) => make(edit mailbox, move)
      :keep(level) => {
        letters = copy mailbox.heap.letters
        at = letters[letters.size - 1 - Int(level) % 3].pose.center
        kept = mailbox.keep(at) catch _ { none }
        if letters.first_where(letter => letter.id == kept) is some(letter) {
          taken.insert(0, (letter.id, letter.paper))
        }
      }
      :put_back(place) => if not taken.is_empty() {
        (id, paper) = taken.remove(Int(place) % taken.size)
        mailbox.put_back(id)
        expect mailbox.heap.letters.last() == Letter(id, Pose(origin), paper)
      }
      :throw_away(place) => if Int(place) < taken.size {
        mailbox.throw_away(taken.remove(Int(place)).0)
      }
      :come_back => mailbox = Mailbox.restore(mailbox.save()) else panic("it was turned away")
    }
  }

  expect mailbox.album.lace.map(kept => (kept.id, kept.paper.unfold())) == taken
}
