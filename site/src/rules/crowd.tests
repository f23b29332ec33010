import ./geometry { Point, origin }

test "snails in the very same place edge apart" {
  var snails = [Snail(origin, 0, 500), Snail(origin, 0, 500)]
  for _ in 0..50 { jostle(edit snails) }
  expect not snails[0].at.is_within(elbow_room, snails[1].at)
}

test "a sealed snail is stuck fast, so its neighbor does all the giving way" {
  var sleeper = Snail(origin, 0, 100), heap = Heap(), rng = random.new(1)
  sleeper.tick(edit heap, edit rng)
  expect sleeper.moisture.is_sealed

  var snails = [sleeper, Snail(Point { x: 2 * mm, y: 0 }, 0, 500)]
  if each(false, true) { snails.reverse() }
  for _ in 0..100 { jostle(edit snails) }
  expect snails.has(sleeper) and not snails[0].at.is_within(elbow_room, snails[1].at)
}
