import ./geometry { origin }

fn run(edit mailbox: Mailbox, seconds: Int) {
  for _ in 0..seconds * ticks_per_second { mailbox.tick() }
}

test "in a minute the snails have made holes, and most have borrowed a trail" {
  var mailbox = Mailbox(1)
  run(edit mailbox, 60)
  expect mailbox.heap.letters.sum(letter => letter.paper.cells.count(cell => cell.layers == 0))
    > 100
  expect mailbox.snails.count(snail => snail.saved > 0) > snail_count / 2
}

test "snails in the very same place edge apart" {
  var snails = [Snail(origin, 0, 500), Snail(origin, 0, 500)]
  for _ in 0..50 { jostle(edit snails) }
  expect not snails[0].at.is_within(elbow_room, snails[1].at)
}
