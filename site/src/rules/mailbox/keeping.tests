import ../helpers { is_same, lace_ids, letter_ids, run_seconds, run_ticks }
import ../samples {
  card, graze_until, in_row, on_yellow, pink_level, row_of_cards, uncover_stamp, with_yellow_lace,
  yellow_id, yellow_level,
}

fn expect_refusal(mailbox: Mailbox, at: Point, expected: Refusal) {
  var tried = copy mailbox, refusal: Refusal? = none
  _ = tried.keep(at) catch why { refusal = why }
  expect refusal == expected and is_same(tried, mailbox)
}

test "a letter is refused at 499 mouthfuls of 1,000, as 49%, and kept at 500" {
  var mailbox = row_of_cards([499, 500, 0])
  expect_refusal(mailbox, in_row(0), :under_half(49, false))
  expect_refusal(mailbox, in_row(2), :under_half(0, false))
  expect mailbox.keep(in_row(1)) == 1 and lace_ids(mailbox) == [1]
}

test "Keep takes the top letter even through a hole in it, and nothing from the bare floor" {
  var mailbox = row_of_cards([900])
  lay_on_top(edit mailbox, card(1, in_row(0), 400))
  hole = in_row(0).plus(Point { x: 0, y: -4 * mm })
  expect mailbox.heap.top_at(hole) != 1
  expect_refusal(mailbox, hole, :under_half(40, true))

  before = copy mailbox
  expect mailbox.keep(origin) is none and is_same(mailbox, before)
}

// Lays a card that's 38% eaten on top of the heap.
fn cover_up(edit mailbox: Mailbox, at: Point) {
  letter = card(mailbox.postman.next_id, at, 380)
  lay_on_top(edit mailbox, letter)
}

test "a refusal tells of a ready letter only if that's under the very place, however deep" {
  var mailbox = row_of_cards([500, 499])
  between = in_row(0).plus(Point { x: 13 * mm, y: 0 })
  for _ in 0..each(1, 2) { cover_up(edit mailbox, between) }
  expect_refusal(mailbox, between.plus(Point { x: -mm, y: 0 }), :under_half(38, true))
  expect_refusal(mailbox, between, :under_half(38, false))
  expect_refusal(mailbox, between.plus(Point { x: mm, y: 0 }), :under_half(38, false))

  // The lower card has a hole here, but the place is still inside its gold edge.
  hole = between.plus(Point { x: -mm, y: -4 * mm })
  expect not mailbox.heap.letters[0].covers(hole)
  expect_refusal(mailbox, hole, :under_half(38, true))
}

test "a half-eaten letter that the postman has isn't said to be ready underneath" {
  var mailbox = row_of_cards([600] + List.filled(7, 0))
  cover_up(edit mailbox, in_row(0))
  expect_refusal(mailbox, in_row(0), :under_half(38, true))
  mailbox.send_for_post()
  mailbox.tick()
  expect mailbox.postman.is_holding(0)
  expect_refusal(mailbox, in_row(0), :under_half(38, false))
}

test "a full album refuses a letter that's ready, until one has been thrown away" {
  var mailbox = row_of_cards(List.filled(13, 600) + [300])
  for id in 0..12 { expect mailbox.keep(in_row(id)) == id }
  expect_refusal(mailbox, in_row(12), :album_is_full)
  expect_refusal(mailbox, in_row(13), :under_half(30, false))

  mailbox.throw_away(4)
  expect mailbox.keep(in_row(12)) == 12
  expect lace_ids(mailbox) == [12, 11, 10, 9, 8, 7, 6, 5, 3, 2, 1, 0]
}

test "a letter that the postman has is refused for that, whatever else is wrong" {
  var mailbox = row_of_cards(List.filled(12, 600) + List.filled(9, each(300, 600)))
  for id in 0..12 { _ = mailbox.keep(in_row(id)) }
  mailbox.send_for_post()
  mailbox.tick()
  :collecting(_, from) = copy mailbox.postman.errand else panic("he hasn't come")
  expect_refusal(mailbox, from.center, :postman_has_it)

  run_ticks(edit mailbox, 230)
  :delivering(_, to) = copy mailbox.postman.errand else panic("he has nothing to deliver")
  expect_refusal(mailbox, to.center, :postman_has_it)
  expect mailbox.album.lace.size == 12 and lace_ids(mailbox)[0] == 11
}

test "keeping the yellow letter takes just that, with its holes, and leaves the snails and drops" {
  set_time_limit(3m)
  var mailbox = with_yellow_lace()
  mailbox.flick(origin, on_yellow)
  before = copy mailbox
  letter = before.heap.letters[yellow_level]
  expect letter.spans(before.snails[0].at) and before.snails[0].moisture.is_sealed
  expect letter.spans(before.snails[1].at) and not before.snails[1].moisture.is_sealed
  expect before.heap.top_at(letter.pose.to_mailbox(Point { x: -60 * mm, y: -40 * mm }))
    == pink_level

  expect mailbox.keep(on_yellow) == yellow_id
  expect mailbox.heap.letters
    == before.heap.letters[..yellow_level] + before.heap.letters[yellow_level + 1..]
  expect mailbox.snails == before.snails and mailbox.drops == before.drops
  expect mailbox.album.stamps == before.album.stamps
  run_seconds(edit mailbox, 300)
  expect mailbox.album.lace.map(kept => kept.paper.unfold()) == [letter.paper]
  expect not mailbox.album.stamps.has(yellow_id)
}

test "a stamp that was uncovered a moment before its letter is kept counts, and outlasts it" {
  var mailbox = Mailbox(3)
  graze_until(edit mailbox, 9, 60)
  uncover_stamp(edit mailbox, 9)
  expect mailbox.keep(origin) == 9 and mailbox.album.stamps == Set.of([9])
  mailbox.throw_away(9)
  expect mailbox.album.lace.is_empty() and mailbox.album.stamps == Set.of([9])
}

test "the box may be emptied, and the postman still calls" {
  var mailbox = row_of_cards([500, 1000])
  for id in 0..2 { _ = mailbox.keep(in_row(id)) }
  run_seconds(edit mailbox, 69)
  expect mailbox.heap.letters.is_empty()
  run_seconds(edit mailbox, 60)
  expect letter_ids(mailbox) == [2]
  expect mailbox.heap.letters[0].paper.eaten > 0
}
