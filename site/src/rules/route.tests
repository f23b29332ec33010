import ./geometry { origin }

const food = Point { x: 80 * mm, y: 0 }

fn route_beside_trail(angle: F32, heading: F32 = 0) -> Route? {
  var heap = Heap()
  for stride in 0..10 {
    heap.spill(origin.ahead(angle, stride * stride_length), :slime)
  }

  choose(sense(heap, origin, heading), origin, food)
}

test "on dry ground a snail heads straight for its food" {
  route = choose(sense(Heap(), origin, 0), origin, food) else panic("there's no route")
  expect route.end() == Point { x: 8 * mm, y: 0 }
  expect route.cost == 48
}

test "it goes out of its way to borrow a trail" {
  route = route_beside_trail(1.1) else panic("there's no route")
  expect route.end().y > 5 * mm
  expect route.cost == 4
}

test "it leaves a trail that leads away from the food" {
  route = route_beside_trail(2.1, heading: 1.4) else panic("there's no route")
  expect route.end().x > 0
  expect route.cost > 4
}

test "no route goes through a wall" {
  corner = Point { x: 205 * mm, y: -121 * mm }
  for route in sense(Heap(), corner, 0.3) {
    expect route.stops.all(stop => stop.x <= corner.x and stop.y >= corner.y)
  }
}

expect choose(sense(Heap(), food, 0), food, food) is none
expect choose([], origin, food) is none

test "the routes fan out ahead, each in four strides of the same length" (turn: u8) {
  (from, heading) = (Point { x: 30 * mm, y: -20 * mm }, F32(turn) / 10)
  routes = sense(Heap(), from, heading)
  expect Set.of(routes.map(route => route.end())).size == 45
  for route in routes {
    var last = from
    for stop in route.stops {
      expect 198 <= last.distance_squared(stop).isqrt() <= 201
      last = stop
    }
  }

  // The ends, as the snail sees them, lie straight ahead and as far to one side as to the other.
  ends = routes.map(route => geometry.Pose(from, angle: heading).to_local(route.end()))
  expect ends.all(end => end.x > 0) and ends.any(end => end.y > 7 * mm)
  for end in ends {
    expect ends.any(other => other.is_within(6, Point { ..end, y: -end.y }))
  }
}
