import ./geometry { origin }
import ./weather { ticks_per_second }

fn run(edit mailbox: Mailbox, seconds: Int) {
  for _ in 0..seconds * ticks_per_second { mailbox.tick() }
}

test "in a minute the snails have made holes, and most have borrowed a trail" {
  var mailbox = Mailbox(1)
  run(edit mailbox, 60)
  expect mailbox.heap.letters.sum(letter => letter.paper.cells.count(cell => cell.layers == 0))
    > 100
  expect mailbox.snails.count(snail => snail.saved > 0) > snail_count / 2
}

test "snails in the very same place edge apart" {
  var snails = [Snail(origin, 0, 500), Snail(origin, 0, 500)]
  for _ in 0..50 { jostle(edit snails) }
  expect not snails[0].at.is_within(elbow_room, snails[1].at)
}

fn sealed_count(mailbox: Mailbox) -> Int { mailbox.snails.count(snail => snail.moisture.is_sealed) }

test "some snails seal up in a dry spell, and the next shower wakes them all" {
  var mailbox = Mailbox(each(1, 2, 3))
  run(edit mailbox, 70)
  expect 0 < sealed_count(mailbox) < snail_count
  run(edit mailbox, 25)
  expect sealed_count(mailbox) == 0
}

test "a drop wakes the sealed snail that it lands on, but not before it lands" {
  var mailbox = Mailbox(1)
  run(edit mailbox, 65)
  sleeper = mailbox.snails.find_where(snail => snail.moisture.is_sealed) else panic("none sleeps")
  water = mailbox.snails[sleeper].moisture.level
  mailbox.flick(origin, mailbox.snails[sleeper].at)
  for _ in 1..rain.fall_time { mailbox.tick() }
  expect mailbox.snails[sleeper].moisture.level == water
  run(edit mailbox, 2)
  expect not mailbox.snails[sleeper].moisture.is_sealed
}

test "a drop on glue draws a crowd, and is gone in the end" {
  var tempted = Mailbox(3), left_alone = Mailbox(3)
  letter = tempted.heap.letters[4]
  glue = letter.pose.to_mailbox(Point.from_mm(Design(letter.id).flap_tip()))
  tempted.flick(origin, glue)
  run(edit tempted, 18)
  run(edit left_alone, 18)
  expect crowd_at(tempted, glue) >= crowd_at(left_alone, glue) + 3
  run(edit tempted, 15)
  expect tempted.drops.is_empty()
}

fn crowd_at(mailbox: Mailbox, at: Point) -> Int {
  mailbox.snails.count(snail => snail.at.is_within(20 * mm, at))
}
