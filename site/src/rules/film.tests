import ./geometry { mm, origin }

test "slime goes stale, and then dries up" {
  var film = Film(30 * mm, 30 * mm), seen = List<Ground>()
  film.spill(origin, :slime)
  for _ in 0..300 {
    if seen.last() != film.ground_at(origin) { seen.push(film.ground_at(origin)) }
    film.dry()
  }

  expect seen == [:fresh_slime, :stale_slime, :dry]
}

test "water wets only the patch that it falls on" {
  var film = Film(30 * mm, 30 * mm)
  film.spill(Point { x: 13 * mm, y: 0 }, :water(6 * mm))
  expect film.ground_at(Point { x: 10 * mm, y: 0 }) == :damp
  expect film.ground_at(origin) == :dry
  expect film.ground_at(Point { x: -14 * mm, y: 0 }) == :dry
}

test "a spill that misses the surface leaves no mark" {
  var film = Film(30 * mm, 30 * mm)
  film.spill(Point { x: each(-90, 90) * mm, y: each(-90, 0, 90) * mm }, :slime)
  expect film.slime.all(level => level == 0)
}
