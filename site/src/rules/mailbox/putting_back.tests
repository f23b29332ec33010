import ../helpers { come_back, is_same, lace_ids, letter_ids, run_seconds, run_ticks }
import ../samples {
  graze_until, in_row, on_yellow, row_of_cards, uncover_stamp, with_nine_letters,
  with_nine_put_back, with_yellow_kept, with_yellow_lace, yellow_id, yellow_level,
}
import ../weather { ticks_per_second }

test "the yellow letter goes back straight, in the middle and on top, with its holes and no slime" {
  var mailbox = with_yellow_lace()
  mailbox.heap.spill(on_yellow, :water(20 * mm))
  was = copy mailbox.heap.letters[yellow_level]
  expect was.film.slime.any(level => level > 0) and was.film.damp.any(level => level > 0)
  _ = mailbox.keep(on_yellow)
  before = copy mailbox
  mailbox.put_back(yellow_id)

  letter = mailbox.heap.letters[6]
  expect letter_ids(mailbox) == [3, 4, 5, 7, 8, 9, yellow_id] and mailbox.album.lace.is_empty()
  expect mailbox.heap.letters[..6] == before.heap.letters and letter.paper == was.paper
  expect letter.pose.center == origin and letter.pose.angle() == 0
  expect letter.film.slime.all(level => level == 0) and letter.film.damp.all(level => level == 0)
  for y in -47..47 {
    for x in -72..72 {
      at = Point { x: x * mm, y: y * mm }
      is_hole = was.paper.cell_at(at).layers == 0
      expect mailbox.heap.top_at(at) == if is_hole { before.heap.top_at(at) } else { some(6) }
    }
  }
}

test "a letter that's put back slips under snails and drops, and carries them when it's dragged" {
  var mailbox = with_yellow_kept()
  mailbox.drops = [Drop { from: origin, at: origin, water: 900, age: rain.fall_time }]
  before = copy mailbox
  mailbox.put_back(yellow_id)
  expect mailbox.snails == before.snails and mailbox.drops == before.drops
  expect mailbox.snails[0].moisture.is_sealed and not mailbox.snails[1].moisture.is_sealed

  shift = Point { x: 30 * mm, y: 0 }
  mailbox.drag(Grip { id: yellow_id, local: origin }, shift)
  expect mailbox.drops[0].at == shift
  for number in [0, 1] {
    expect mailbox.snails[number].at == before.snails[number].at.plus(shift)
    expect mailbox.snails[number].moisture == before.snails[number].moisture
  }
}

test "putting back the second of three leaves the first and the third, in that order" {
  var mailbox = row_of_cards([500, 600, 700])
  for id in [0, 2, 1] { _ = mailbox.keep(in_row(id)) }
  before = copy mailbox.album.lace
  mailbox.put_back(2)
  expect mailbox.album.lace == [before[0], before[2]] and lace_ids(mailbox) == [1, 0]
  expect letter_ids(mailbox) == [2] and mailbox.heap.letters[0].paper.eaten == 700
}

test "a letter that's put back is eaten further, and is kept again with its old and new holes" {
  set_time_limit(3m)
  var mailbox = Mailbox(3)
  graze_until(edit mailbox, 9, 55)
  first = copy mailbox.heap.letters[6].paper
  _ = mailbox.keep(origin)
  graze_until(edit mailbox, 8, 50)
  expect mailbox.keep(mailbox.heap.letters[5].pose.center) == 8
  mailbox.put_back(9)
  for second in 0..60 {
    if mailbox.heap.letters[5].paper.share_eaten() >= 0.6 { break }
    mailbox.flick(origin, origin.ahead(F32(second), 30 * mm))
    run_seconds(edit mailbox, 1)
  }

  letter = copy mailbox.heap.letters[5]
  expect letter.paper.share_eaten() >= 0.6 and mailbox.is_ready(letter)
  expect mailbox.keep(origin) == 9 and lace_ids(mailbox) == [9, 8]
  second = mailbox.album.lace[0].paper.unfold()
  expect second == letter.paper and second.edible == first.edible
  for index, cell in first.cells { expect second.cells[index].layers <= cell.layers }
  expect second.cells.count(cell => cell.layers == 0) > first.cells.count(cell => cell.layers == 0)
}

// The box has this many cards, of which number 5 is the most eaten, and then number 7. The album
// has numbers 1 and 0, which are more eaten still.
fn with_two_kept(in_box: Int) -> Mailbox {
  eaten = [900, 950, 100, 100, 100, 700, 100, 600] + List.filled(in_box - 6, 100)
  var mailbox = row_of_cards(eaten)
  for id in 0..2 { _ = mailbox.keep(in_row(id)) }
  mailbox
}

fn call_postman(edit mailbox: Mailbox) {
  mailbox.send_for_post()
  run_seconds(edit mailbox, 5)
}

test "the postman spares both the last letter dragged and one that's been put back since" {
  var mailbox = with_two_kept(8)
  mailbox.drag(Grip { id: 5, local: origin }, in_row(5))
  mailbox.let_go()
  mailbox.put_back(0)
  call_postman(edit mailbox)
  expect letter_ids(mailbox) == [2, 3, 4, 5, 6, 8, 9, 0, 10]

  mailbox.drag(Grip { id: 2, local: origin }, in_row(1))
  mailbox.let_go()
  call_postman(edit mailbox)
  expect letter_ids(mailbox) == [2, 3, 4, 6, 8, 9, 0, 10, 11]
}

test "two letters that are put back outlast a drag, a reload and eleven calls" {
  set_time_limit(3m)
  var mailbox = with_nine_letters()
  for (id, percent) in [(11, 66), (10, 64)] {
    graze_until(edit mailbox, id, percent)
    expect mailbox.keep(mailbox.heap.letters[id - 3].pose.center) == id
  }

  graze_until(edit mailbox, 9, 56)
  for id in [11, 10] { mailbox.put_back(id) }
  call_postman(edit mailbox)
  expect letter_ids(mailbox) == [3, 4, 5, 6, 7, 8, 11, 10, 12]

  mailbox.drag(Grip { id: 12, local: origin }, origin)
  mailbox = come_back(mailbox)
  for _ in 0..10 { call_postman(edit mailbox) }
  expect mailbox.postman.next_id == 23 and [11, 10].all(id => letter_ids(mailbox).has(id))
}

test "after a call has passed, the next comes in just 70 seconds, however soon there's room" {
  set_time_limit(3m)
  var mailbox = with_nine_put_back()
  mailbox.send_for_post()
  mailbox.tick()
  run_seconds(edit mailbox, 10)
  expect mailbox.keep(origin) == 12
  for _ in 0..60 * ticks_per_second {
    expect mailbox.postman.errand == :away and mailbox.heap.letters.size == 8
    mailbox.tick()
  }

  expect mailbox.postman.errand is :delivering(_, _) and mailbox.heap.letters.size == 9
}

fn expect_box_is_full(mailbox: Mailbox, id: Int) {
  var tried = copy mailbox
  expect tried.put_back(id) fails BoxIsFull {}
  expect is_same(tried, mailbox) and tried.last_dragged == mailbox.last_dragged
}

test "a thirteenth letter is refused, until one has been kept" {
  var mailbox = with_two_kept(11)
  mailbox.put_back(1)
  expect_box_is_full(mailbox, 0)
  expect mailbox.keep(in_row(5)) == 5
  mailbox.put_back(0)
  expect letter_ids(mailbox) == [2, 3, 4, 6, 7, 8, 9, 10, 11, 12, 1, 0] and lace_ids(mailbox) == [5]
}

// He collects for 120 ticks after his first, and then delivers for as many.
test "the postman's letter counts toward the twelve, and he finishes around one that's put back" {
  var mailbox = with_two_kept(11)
  ticks = each(1, 120, 121, 240)
  mailbox.send_for_post()
  run_ticks(edit mailbox, ticks)
  mailbox.put_back(1)
  expect mailbox.postman.errand != :away
  expect_box_is_full(mailbox, 0)
  run_seconds(edit mailbox, 5)
  on_top: List<Int> = if ticks <= 120 { [1, 13] } else { [13, 1] }
  expect letter_ids(mailbox) == [2, 3, 4, 6, 7, 8, 9, 10, 11, 12] + on_top
}

test "a stamp counts once, however often its letter is put back and kept" {
  var mailbox = Mailbox(3)
  graze_until(edit mailbox, 9, 60)
  _ = mailbox.keep(origin)
  mailbox.put_back(9)
  expect mailbox.album.stamps.is_empty()
  uncover_stamp(edit mailbox, 9)
  for _ in 0..2 {
    run_seconds(edit mailbox, 1)
    expect mailbox.album.stamps == Set.of([9]) and mailbox.keep(origin) == 9
    mailbox.put_back(9)
  }
}
