import ./geometry { origin }

test "snails in the very same place edge apart" {
  var snails = [Snail(origin, 0, 500), Snail(origin, 0, 500)]
  for _ in 0..50 { jostle(edit snails) }
  expect not snails[0].at.is_within(elbow_room, snails[1].at)
}
