import ./geometry { mm, origin }

test "slime goes stale, and then dries up" {
  var film = Film(30 * mm, 30 * mm), seen = List<Ground>()
  film.spill(origin, :slime)
  for _ in 0..300 {
    if seen.last() != film.ground_at(origin) { seen.push(film.ground_at(origin)) }
    film.dry()
  }

  expect seen == [:fresh_slime, :stale_slime, :dry]
}

test "water wets only the patch that it falls on" {
  var film = Film(30 * mm, 30 * mm)
  film.spill(Point { x: 13 * mm, y: 0 }, :water(6 * mm))
  expect film.ground_at(Point { x: 10 * mm, y: 0 }) == :damp
  expect film.ground_at(origin) == :dry
  expect film.ground_at(Point { x: -14 * mm, y: 0 }) == :dry
}

test "a spill that misses the surface leaves no mark" {
  var film = Film(30 * mm, 30 * mm)
  film.spill(Point { x: each(-90, 90) * mm, y: each(-90, 0, 90) * mm }, :slime)
  expect film.slime.all(level => level == 0)
}

test "a trail is fresh where it's laid, and leaves the ground beside it dry" (
  x: i8,
  y: i8,
  turn: u8,
) {
  var film = Film(30 * mm, 20 * mm)
  at = Point { x: Int(x) * 11, y: Int(y) * 7 }
  film.spill(at, :slime)
  expect film.ground_at(at) == :fresh_slime
  beside = at.ahead(F32(turn), 4 * mm)
  if beside.x.abs() < 15 * mm and beside.y.abs() < 10 * mm { expect film.ground_at(beside) == :dry }
}

test "fresh slime is cheaper than the damp around it, which is cheaper than stale slime" {
  var film = Film(30 * mm, 30 * mm)
  film.spill(origin, :slime)
  film.spill(origin, :water(6 * mm))
  expect film.ground_at(origin) == :fresh_slime
  for _ in 0..150 { film.dry() }
  expect film.ground_at(origin) == :stale_slime
  film.spill(origin, :water(6 * mm))
  expect film.ground_at(origin) == :damp
}
