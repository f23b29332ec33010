import ../design { Picture }
import ../helpers { run_seconds, run_ticks }
import ../weather { ticks_per_second }

test "in a minute the snails have made holes, and most have borrowed a trail" {
  var mailbox = Mailbox(1)
  run_seconds(edit mailbox, 60)
  expect mailbox.heap.letters.sum(letter => letter.paper.cells.count(cell => cell.layers == 0))
    > 100
  expect mailbox.snails.count(snail => snail.saved > 0) > snail_count / 2
}

// A shove can shorten a stride, and a sip can hide what it cost, but seldom both at once.
fn has_taken_stride(snail: Snail, before: Snail) -> Bool {
  before.activity is :crawling(_, _)
    and (snail.moisture.level < before.moisture.level or not snail.at.is_within(190, before.at))
}

test "left alone, the snails keep traveling, and mostly by one another's roads" {
  set_time_limit(3m)
  var mailbox = Mailbox.after_rain(), strides = 0, on_fresh_slime = 0
  for _ in 0..200 * ticks_per_second {
    before = copy mailbox.snails
    mailbox.tick()
    for number, snail in mailbox.snails {
      if not has_taken_stride(snail, before[number]) { continue }
      strides += 1
      if snail.footing == :fresh_slime { on_fresh_slime += 1 }
    }
  }

  expect strides >= 12_000 and on_fresh_slime * 2 > strides
}

// Snail number n first pays for a sniff at its nth turn.
test "every snail has one turn at each tick" {
  var mailbox = Mailbox(1)
  before = copy mailbox
  for ticks in 1..=snail_count {
    mailbox.tick()
    for number, snail in mailbox.snails {
      expect (snail.moisture != before.snails[number].moisture) == (number <= ticks)
    }
  }
}

fn sealed_count(mailbox: Mailbox) -> Int { mailbox.snails.count(snail => snail.moisture.is_sealed) }

test "some snails seal up in a dry spell, and the next shower wakes them all" {
  var mailbox = Mailbox(each(1, 2, 3))
  run_seconds(edit mailbox, 70)
  expect 0 < sealed_count(mailbox) < snail_count
  run_seconds(edit mailbox, 25)
  expect sealed_count(mailbox) == 0
}

test "a drop wakes the sealed snail that it lands on, but not before it lands" {
  var mailbox = Mailbox(1)
  run_seconds(edit mailbox, 65)
  sleeper = mailbox.snails.find_where(snail => snail.moisture.is_sealed) else panic("none sleeps")
  water = mailbox.snails[sleeper].moisture.level
  mailbox.flick(origin, mailbox.snails[sleeper].at)
  run_ticks(edit mailbox, rain.fall_time - 1)
  expect mailbox.snails[sleeper].moisture.level == water
  run_seconds(edit mailbox, 2)
  expect not mailbox.snails[sleeper].moisture.is_sealed
}

test "a drop wakes the sealed snail that it lands on, even in a huddle" {
  set_time_limit(3m)
  var mailbox = Mailbox(each(1, 2, 3))
  run_seconds(edit mailbox, 70)
  for number, snail in mailbox.snails {
    if not snail.moisture.is_sealed { continue }
    var watered = copy mailbox
    watered.flick(origin, snail.at)
    run_seconds(edit watered, 2)
    expect not watered.snails[number].moisture.is_sealed
  }
}

test "a drop's damp patch lasts 20 seconds and is gone in 30, on a letter or on the floor" {
  var mailbox = Mailbox(3)
  spot = each(origin, Point { x: 200 * mm, y: 0 })
  expect (mailbox.heap.top_at(spot) is none) == (spot != origin)
  mailbox.flick(origin, spot)
  run_seconds(edit mailbox, 20)
  expect mailbox.heap.is_damp(spot)
  run_seconds(edit mailbox, 10)
  expect not mailbox.heap.is_damp(spot)
}

test "a drop on glue draws a crowd, and is gone in the end" {
  var tempted = Mailbox(3), left_alone = Mailbox(3)
  letter = tempted.heap.letters[4]
  glue = letter.pose.to_mailbox(Point.from_mm(Design(letter.id).flap_tip()))
  tempted.flick(origin, glue)
  run_seconds(edit tempted, 18)
  run_seconds(edit left_alone, 18)
  expect crowd_at(tempted, glue) >= crowd_at(left_alone, glue) + 3
  run_seconds(edit tempted, 15)
  expect tempted.drops.is_empty()
}

fn crowd_at(mailbox: Mailbox, at: Point) -> Int {
  mailbox.snails.count(snail => snail.at.is_within(20 * mm, at))
}

test "after twenty minutes alone, the snails are still inside and still eating" {
  set_time_limit(3m)
  var mailbox = Mailbox(5)
  for _ in 0..20 {
    run_seconds(edit mailbox, 60)
    expect mailbox.heap.letters.size <= post.swap_threshold
    expect mailbox.snails.all(snail => snail.at == snail.at.kept_inside(5 * mm))
  }

  recent = mailbox.heap.letters[post.swap_threshold - 3..]
  expect recent.all(letter => letter.id > 20) and recent.sum(letter => letter.paper.eaten) > 5000
}

test "a first visit has a sailboat and a tulip, and the pictures always add up to the tally" {
  set_time_limit(3m)
  var mailbox = Mailbox.after_rain()
  expect Picture.all.map(picture => mailbox.album.count_of(picture)) == [0, 1, 0, 0, 1, 0, 0]
  run_seconds(edit mailbox, 400)
  expect mailbox.album.stamps.size > Picture.all.size
  expect Picture.all.sum(picture => mailbox.album.count_of(picture)) == mailbox.album.stamps.size
}
