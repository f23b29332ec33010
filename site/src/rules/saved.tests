import ./geometry { origin }
import ./grip { Grip }
import ./helpers { come_back, letter_ids, read, run_seconds, run_ticks, text_of }
import ./mailbox { Mailbox, graze_until, on_yellow, with_yellow_lace, yellow }
import ./weather { ticks_per_second }

test "the mailbox and the album come back as they were" {
  set_time_limit(3m)
  var left = with_yellow_lace()
  run_seconds(edit left, 190)
  left.drag(Grip { id: 7, local: Point { x: 50 * mm, y: 30 * mm } }, origin)
  top = copy left.heap.letters[8]
  graze_until(edit left, top.id, 50)
  expect left.keep(top.pose.center) == top.id

  back = come_back(left)
  expect back.heap.letters.map(letter => (letter.id, letter.pose, letter.paper))
    == left.heap.letters.map(letter => (letter.id, letter.pose, letter.paper))
  expect back.snails.map(snail => (snail.at, snail.moisture, snail.saved))
    == left.snails.map(snail => (snail.at, snail.moisture, snail.saved))
  expect back.album == left.album and back.postman == left.postman
  expect back.save().last_dragged == 7
  for later in 0..100 {
    ticks = later * ticks_per_second
    expect weather.sunshine(back.ticks + ticks) == weather.sunshine(left.ticks + ticks)
  }
}

test "a kept letter stays out of the box, and is the same after five more minutes" {
  set_time_limit(3m)
  var left = with_yellow_lace()
  paper = copy left.heap.letters[3].paper
  _ = left.keep(on_yellow)
  var back = come_back(left)
  expect back.snails.size == 48 and back.snails[0].moisture.is_sealed
  run_seconds(edit back, 300)
  expect back.heap.level_of(yellow) is none
  expect come_back(back).album.lace.map(kept => (kept.id, kept.paper.unfold())) == [(yellow, paper)]
}

test "coming back again and again counts no stamp twice" {
  var mailbox = Mailbox.after_rain()
  for _ in 0..3 {
    mailbox = come_back(mailbox)
    run_ticks(edit mailbox, 61)
    expect mailbox.album.stamps.size == 2
  }
}

// There are nine letters, and the postman has just come for the yellow one.
pub fn with_postman_at_door() -> Mailbox {
  var mailbox = with_yellow_lace()
  for _ in 0..2 {
    mailbox.send_for_post()
    run_seconds(edit mailbox, 3)
  }

  mailbox.send_for_post()
  mailbox
}

fn is_within_walls(letter: heap.Letter) -> Bool {
  (right, bottom) = (letter.paper.columns * mm / 2 - 5, letter.paper.rows * mm / 2 - 5)
  [(right, bottom), (-right, bottom), (right, -bottom), (-right, -bottom)].all(
    ((x, y)) => letter.pose.to_mailbox(Point { x, y }).is_on_floor()
  )
}

test "the postman finishes his errand, whenever it was interrupted" {
  set_time_limit(3m)
  var left = with_postman_at_door()
  run_ticks(edit left, each(0, 1, 60, 120, 121, 180, 240))
  var back = come_back(left)
  run_seconds(edit back, 5)
  expect letter_ids(back) == [3, 4, 5, 7, 8, 9, 10, 11, 12]
  expect back.heap.letters.all(is_within_walls)
  expect back.postman.errand == :away and back.album.lace.is_empty()
}

// Twelve letters have been kept, the last of them number 20. The box has just two: 21 is 60% eaten
// and 22 is 30% eaten.
pub fn with_full_album() -> Mailbox {
  var album = Album(), saved = Mailbox(21).save()
  for id in 9..=20 {
    var earlier = Mailbox(u16(id - 6))
    graze_until(edit earlier, id, 50 + id)
    album.add(earlier.heap.letters[6])
  }

  album.update(Mailbox.after_rain().heap)
  saved.letters.truncate(2)
  var mailbox = Mailbox.restore(Saved { ..saved, album }) else panic("it's sound")
  graze_until(edit mailbox, 21, 60)
  graze_until(edit mailbox, 22, 30)
  mailbox
}

// The box has twelve letters, of which the top ten have been put back. The album has 10 and 9.
pub fn with_full_box() -> Mailbox {
  var mailbox = with_full_album()
  for id in reverse 11..=20 { mailbox.put_back(id) }
  mailbox
}

test "a full box comes back in its order, and knows which letters were put back" {
  set_time_limit(3m)
  left = with_full_box()
  back = come_back(left)
  expect letter_ids(back) == [21, 22, 20, 19, 18, 17, 16, 15, 14, 13, 12, 11]
  expect back.heap.letters == left.heap.letters and back.album == left.album
  expect back.save().last_dragged is none
  expect back.save().returned == Set.of(List.filled_by(10, k => 11 + k))
}

test "the postman finishes in a full box, whenever a letter was put back and the visit ended" {
  set_time_limit(3m)
  var left = with_full_box()
  expect left.keep(origin) == 11
  ticks = each(1, 120, 121, 240)
  left.send_for_post()
  run_ticks(edit left, ticks)
  left.put_back(9)
  var back = come_back(left)
  run_seconds(edit back, 5)
  ids = letter_ids(back)
  expect ids[..10] == [22, 20, 19, 18, 17, 16, 15, 14, 13, 12]
  expect ids[10..] == if ticks <= 120 { [9, 28] } else { [28, 9] }
  expect back.heap.letters[1..].all(is_within_walls) and back.postman.errand == :away
}

// The box has nine letters, all put back, with 12 on top.
pub fn with_nine_put_back() -> Mailbox {
  emptied = Saved { ..with_full_album().save(), letters: [] }
  var mailbox = Mailbox.restore(emptied) else panic("it's sound")
  for id in reverse 12..=20 { mailbox.put_back(id) }
  mailbox
}

test "with nothing that he may take, the postman's calls pass, and the mailbox still comes back" {
  set_time_limit(3m)
  var mailbox = with_nine_put_back()
  (nine, lace) = (letter_ids(mailbox), copy mailbox.album.lace)
  mailbox.send_for_post()
  for ticks in [1, 1, 300 * ticks_per_second] {
    run_ticks(edit mailbox, ticks)
    mailbox = come_back(mailbox)
    expect letter_ids(mailbox) == nine and mailbox.album.lace == lace
  }

  // He isn't waiting at the door for room.
  expect mailbox.keep(origin) == 12
  run_seconds(edit mailbox, 1)
  expect letter_ids(mailbox) == nine[..8]
  mailbox.send_for_post()
  run_seconds(edit mailbox, 5)
  expect letter_ids(mailbox) == nine[..8] + [28]
}

test "a save that doesn't say which letters were put back loads whole, with none counted so" {
  set_time_limit(3m)
  var saved = with_nine_put_back().save()
  saved.letters += Mailbox(21).save().letters[..3]
  text = json.encode(Saved { ..saved, returned: Set() }).replace(`"returned":[],`, "")
  expect not text.contains("returned")

  var back = read(text) else panic("it was turned away")
  expect back.heap.letters.size == 12 and back.album.lace.size == 3
  expect back.save().letters == saved.letters and back.album == saved.album
  expect back.save().returned.is_empty()
  back.send_for_post()
  back.tick()
  expect back.postman.is_holding(20)
}

pub type Damage =
  | cut_in_half
  | snail_missing
  | in_box_and_album
  | extra_snail
  | dry_snail
  | snail_outside
  | far_food
  | lost_heading
  | letter_twice
  | thirteen_letters
  | lace_twice
  | letter_outside
  | wrong_size
  | huge_size
  | impossible_cell
  | next_letter_is_kept
  | errand_for_no_letter
  | endless_errand
  | future_stamp
  | future_letter_put_back
  | errand_for_letter_put_back

// The pink letter has been kept, and the postman is bringing another.
pub fn damaged(damage: Damage) -> Text {
  var mailbox = Mailbox(3)
  graze_until(edit mailbox, 9, 50)
  pink = mailbox.save().letters[6]
  _ = mailbox.keep(origin)
  if damage != :next_letter_is_kept { mailbox.send_for_post() }
  mailbox.tick()
  whole = text_of(mailbox)
  expect read(whole) is not none

  var saved = mailbox.save()
  far = Point { x: Int.max_value(), y: 0 }
  match damage {
    :cut_in_half => return whole[..whole.size / 2]
    :snail_missing => _ = saved.snails.pop()
    :in_box_and_album => saved.letters.insert(6, pink)
    :extra_snail => saved.snails.push(copy saved.snails[0])
    :dry_snail => return whole.replace(":{saved.snails[0].moisture.level},", ":0,")
    :snail_outside => saved.snails[0].at = far
    :far_food => saved.snails[0].food = far
    :lost_heading => saved.snails[0].heading = F32.nan()
    :letter_twice => saved.letters.insert(0, copy saved.letters[0])
    :thirteen_letters => {
      saved = with_full_box().save()
      saved.letters.push(Mailbox(3).save().letters[0])
    }
    :lace_twice =>
      return whole.replace(`"lace":[`, `"lace":[` + json.encode(saved.album.lace[0]) + ",")
    :letter_outside => saved.letters[0].pose.center = far
    :wrong_size => saved.letters[0].paper = pink.paper
    :huge_size => return whole.replace(`"columns":154`, `"columns":72057594037927936`)
    :impossible_cell => return whole.replace(`"cells":"G`, `"cells":"z`)
    :next_letter_is_kept => saved.postman = Postman(9)
    :errand_for_no_letter => _ = saved.letters.pop()
    :endless_errand => return whole.replace(`"ticks":0`, `"ticks":500`)
    :future_stamp => return whole.replace(`"stamps":[]`, `"stamps":[11]`)
    :future_letter_put_back => saved.returned.add(11)
    :errand_for_letter_put_back => {
      var pulled = with_postman_at_door()
      pulled.tick()
      saved = Saved { ..pulled.save(), returned: Set.of([yellow]) }
    }
  }

  json.encode(saved)
}

test "what's damaged can't be read" {
  set_time_limit(3m)
  expect read(damaged(each(Damage.all))) is none
}
