import ../helpers { come_back, letter_ids, run_seconds, run_ticks }
import ../samples {
  graze_until, on_yellow, with_nine_put_back, with_postman_at_door, with_twelve_letters,
  with_yellow_lace, yellow_id, yellow_level,
}
import ../weather { ticks_per_second }

test "the mailbox and the album come back as they were" {
  set_time_limit(3m)
  var left = with_yellow_lace()
  run_seconds(edit left, 190)
  left.drag(Grip { id: 7, local: Point { x: 50 * mm, y: 30 * mm } }, origin)
  top = copy left.heap.letters[8]
  graze_until(edit left, top.id, 50)
  expect left.keep(top.pose.center) == top.id

  back = come_back(left)
  expect back.heap.letters.map(letter => (letter.id, letter.pose, letter.paper))
    == left.heap.letters.map(letter => (letter.id, letter.pose, letter.paper))
  expect back.snails.map(snail => (snail.at, snail.moisture, snail.saved))
    == left.snails.map(snail => (snail.at, snail.moisture, snail.saved))
  expect back.album == left.album and back.postman == left.postman
  expect back.save().last_dragged == 7
  for later in 0..100 {
    ticks = later * ticks_per_second
    expect weather.sunshine(back.ticks + ticks) == weather.sunshine(left.ticks + ticks)
  }
}

test "a kept letter stays out of the box, and is the same after five more minutes" {
  set_time_limit(3m)
  var left = with_yellow_lace()
  paper = copy left.heap.letters[yellow_level].paper
  _ = left.keep(on_yellow)
  var back = come_back(left)
  expect back.snails.size == 48 and back.snails[0].moisture.is_sealed
  run_seconds(edit back, 300)
  expect back.heap.level_of(yellow_id) is none
  expect come_back(back).album.lace.map(kept => (kept.id, kept.paper.unfold()))
    == [(yellow_id, paper)]
}

test "coming back again and again counts no stamp twice" {
  var mailbox = Mailbox.after_rain()
  for _ in 0..3 {
    mailbox = come_back(mailbox)
    run_ticks(edit mailbox, 61)
    expect mailbox.album.stamps.size == 2
  }
}

fn is_within_walls(letter: heap.Letter) -> Bool {
  (right, bottom) = (letter.paper.columns * mm / 2 - 5, letter.paper.rows * mm / 2 - 5)
  [(right, bottom), (-right, bottom), (right, -bottom), (-right, -bottom)].all(
    ((x, y)) => letter.pose.to_mailbox(Point { x, y }).is_on_floor()
  )
}

test "the postman finishes his errand, whenever it was interrupted" {
  set_time_limit(3m)
  var left = with_postman_at_door()
  run_ticks(edit left, each(0, 1, 60, 120, 121, 180, 240))
  var back = come_back(left)
  run_seconds(edit back, 5)
  expect letter_ids(back) == [3, 4, 5, 7, 8, 9, 10, 11, 12]
  expect back.heap.letters.all(is_within_walls)
  expect back.postman.errand == :away and back.album.lace.is_empty()
}

test "a full box comes back in its order, and knows which letters were put back" {
  set_time_limit(3m)
  left = with_twelve_letters()
  back = come_back(left)
  expect letter_ids(back) == [21, 22, 20, 19, 18, 17, 16, 15, 14, 13, 12, 11]
  expect back.heap.letters == left.heap.letters and back.album == left.album
  expect back.save().last_dragged is none
  expect back.save().returned == Set.of(List.filled_by(10, k => 11 + k))
}

test "the postman finishes in a full box, whenever a letter was put back and the visit ended" {
  set_time_limit(3m)
  var left = with_twelve_letters()
  expect left.keep(origin) == 11
  ticks = each(1, 120, 121, 240)
  left.send_for_post()
  run_ticks(edit left, ticks)
  left.put_back(9)
  var back = come_back(left)
  run_seconds(edit back, 5)
  ids = letter_ids(back)
  expect ids[..10] == [22, 20, 19, 18, 17, 16, 15, 14, 13, 12]
  expect ids[10..] == if ticks <= 120 { [9, 28] } else { [28, 9] }
  expect back.heap.letters[1..].all(is_within_walls) and back.postman.errand == :away
}

test "with nothing that he may take, the postman's calls pass, and the mailbox still comes back" {
  set_time_limit(3m)
  var mailbox = with_nine_put_back()
  (nine, lace) = (letter_ids(mailbox), copy mailbox.album.lace)
  mailbox.send_for_post()
  for ticks in [1, 1, 300 * ticks_per_second] {
    run_ticks(edit mailbox, ticks)
    mailbox = come_back(mailbox)
    expect letter_ids(mailbox) == nine and mailbox.album.lace == lace
  }

  // He isn't waiting at the door for room.
  expect mailbox.keep(origin) == 12
  run_seconds(edit mailbox, 1)
  expect letter_ids(mailbox) == nine[..8]
  mailbox.send_for_post()
  run_seconds(edit mailbox, 5)
  expect letter_ids(mailbox) == nine[..8] + [28]
}
