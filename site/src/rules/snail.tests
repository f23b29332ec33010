import shading { vec2 }
import ./geometry { origin }
import ./heap { Letter }
import ./paper { Cell, Paper }

const lunch = Point { x: 60 * mm, y: 0 }

// A sheet that's all too tough to eat, apart from a disc of glue.
fn picnic(glue: Point = lunch, radius: Int = 12 * mm) -> Heap {
  var heap = Heap()
  paper = Paper(180, 100, at => {
    if at.is_within(radius, glue) { Cell { is_glued: true } } else { Cell { tough: 4 } }
  })

  heap.add(Letter(0, Pose(origin), paper))
  heap
}

// Sends a snail off to lunch, and returns it once it's there or has given up.
fn journey(edit heap: Heap, water: Amount) -> Snail {
  var snail = Snail { ..Snail(origin, 0, water), activity: :crawling(lunch, []) }
  var rng = random.new(1)
  while snail.activity is :crawling(_, _) { snail.tick(edit heap, edit rng) }
  snail
}

test "the second snail along a trail spends far less than the first" {
  var heap = picnic()
  pioneer = journey(edit heap, 1000)
  follower = journey(edit heap, 1000)
  expect pioneer.activity == :grazing(lunch) and follower.activity == :grazing(lunch)
  expect pioneer.moisture.level == 1000 - 27 * 12 and pioneer.saved == 0
  expect follower.moisture.level > 960 and follower.saved > 280
}

test "a stride takes 26 ticks on dry paper, and 15 on fresh slime" {
  var heap = picnic(), rng = random.new(1), strides = 0
  has_trail = each(false, true)
  if has_trail { _ = journey(edit heap, 1000) }
  var snail = Snail { ..Snail(origin, 0, 1000), activity: :crawling(lunch, []) }
  for _ in 0..260 {
    was_at = snail.at
    snail.tick(edit heap, edit rng)
    if snail.at != was_at { strides += 1 }
  }

  expect strides == if has_trail { 18 } else { 10 }
}

// This trail swings 20 mm wide of the straight way to lunch.
fn lay_detour(edit heap: Heap, side: Int) {
  for step in 0..=60 {
    bulge = (F32(step) / 60 * 3.1416).sin() * 20
    heap.spill(Point { x: step * mm, y: side * Point.from_mm(vec2(0, bulge)).y }, :slime)
  }
}

test "a snail goes the long way round, on whichever side a trail makes that cheaper" {
  side = each(-1, 1)
  var heap = picnic(), rng = random.new(1), widest = 0
  lay_detour(edit heap, side)
  var snail = Snail { ..Snail(origin, 0, 1000), activity: :crawling(lunch, []) }
  while snail.activity is :crawling(_, _) {
    snail.tick(edit heap, edit rng)
    widest = max(widest, side * snail.at.y)
  }

  expect snail.activity == :grazing(lunch) and widest > 17 * mm

  // The straight way would have cost it 324.
  expect snail.moisture.level > 930
}

test "a snail seals itself in where the journey gets too expensive, and a drink wakes it" {
  var heap = picnic()
  var snail = journey(edit heap, 225)
  expect snail.moisture.is_sealed and snail.moisture.level == 105
  expect snail.at == Point { x: 20 * mm, y: 0 }
  expect snail.drink(400) == 400
  expect not snail.moisture.is_sealed
}

test "the same water is enough for the journey once there's a trail" {
  var heap = picnic()
  _ = journey(edit heap, 1000)
  expect journey(edit heap, 225).activity == :grazing(lunch)
}

test "left to itself, a snail finds the glue and eats a hole in it" {
  var heap = picnic(), rng = random.new(each(0..5)), snail = Snail(origin, 2, 1000)
  for _ in 0..3000 { snail.tick(edit heap, edit rng) }
  expect heap.letters[0].paper.cells.any(cell => cell.layers == 0)
}

test "a snail bites glue that's under or beside it within ten seconds" {
  (distance, width) = each((0, 40), (20, 20))
  var heap = picnic(glue: Point { x: distance * mm, y: 0 }, radius: width * mm / 2)
  var rng = random.new(1), snail = Snail(origin, F32(each(0..6)), 1000)
  for _ in 0..600 { snail.tick(edit heap, edit rng) }
  expect heap.letters[0].paper.eaten > 0
}

// What a snail that's this far from lunch has eaten, after one try at it.
fn try_mouthful(distance: Int, water: Amount) -> (Snail, Int) {
  var heap = picnic(), rng = random.new(1)
  start = Point { x: lunch.x - distance, y: 0 }
  var snail = Snail { ..Snail(start, 0, water), activity: :grazing(lunch), appetite: 5 }
  snail.tick(edit heap, edit rng)
  (snail, heap.letters[0].paper.eaten)
}

test "a snail's last drop to spare buys a mouthful, and with none it seals up hungry" {
  (fed, eaten) = try_mouthful(6 * mm, 101)
  expect eaten > 0 and fed.moisture.level == 100 and not fed.moisture.is_sealed
  (hungry, uneaten) = try_mouthful(6 * mm, 100)
  expect uneaten == 0 and hungry.moisture.is_sealed
}

test "food that's just out of reach has to be crawled to" {
  (snail, eaten) = try_mouthful(6 * mm + 1, 500)
  expect eaten == 0 and snail.activity == :crawling(lunch, [])
}

test "a snail spends nothing more on food whose letter has been pulled away" {
  var heap = picnic(), rng = random.new(1)
  (start, activity) = each((origin, Activity.crawling(lunch, [])), (lunch, Activity.grazing(lunch)))
  var snail = Snail { ..Snail(start, 0, 1000), activity, appetite: 5 }
  heap.slide(0, Pose(Point { x: -110 * mm, y: 0 }))
  while snail.food() == lunch { snail.tick(edit heap, edit rng) }
  expect snail.moisture.level == 1000 and snail.at == start and snail.activity == :sniffing
}

test "a snail whose mouthful has been eaten by another makes for the food beside it" {
  var heap = picnic(), rng = random.new(1)
  var snail = Snail { ..Snail(origin, 0, 1000), activity: :crawling(lunch, []) }
  for _ in 0..4 { rasp(edit heap, lunch) }
  while snail.activity is :crawling(_, _) { snail.tick(edit heap, edit rng) }
  expect snail.activity is :grazing(food)
    and heap.has_food_at(food)
    and food.is_within(7 * mm, lunch)
}

test "with nothing to eat, a snail stays where it is and seals up" {
  var heap = Heap(), rng = random.new(1), snail = Snail(origin, 0, 300)
  for _ in 0..1000 { snail.tick(edit heap, edit rng) }
  expect snail.moisture.is_sealed and snail.at == origin
}

test "a snail gets to its food whichever way it was facing" (turn: u8, distance: u8) {
  var heap = picnic(), rng = random.new(1)
  start = Point { x: lunch.x - Int(distance) * 10, y: 0 }
  var snail = Snail { ..Snail(start, F32(turn), 1000), activity: :crawling(lunch, []) }
  while snail.activity is :crawling(_, _) { snail.tick(edit heap, edit rng) }
  expect snail.activity == :grazing(lunch)
}
