import ./geometry { Pose, origin }
import ./heap { Letter }
import ./paper { Cell, Paper }

// The glue is on the right.
fn half_glued() -> Heap {
  var heap = Heap()
  heap.add(Letter(0, Pose(origin), Paper(200, 200, at => Cell { is_glued: at.x > 0 })))
  heap
}

test "glue is preferred to plain paper" {
  var rng = random.new(each(0..10))
  expect find_food(half_glued(), origin, edit rng) is some(food) and food.x > 0
}

test "a spot of glue that's close by is preferred to the plain paper all around" {
  spot = Point { x: 20 * mm, y: 0 }
  var heap = Heap(), rng = random.new(each(0..10))
  paper = Paper(200, 200, at => Cell { is_glued: at.is_within(12 * mm, spot) })
  heap.add(Letter(0, Pose(origin), paper))
  expect find_food(heap, origin, edit rng) is some(food) and heap.exposed_at(food).is_glued
}

// The patch's middle is up to 40 mm away, so its edge is within 35. The snail may be in a corner.
test "a sniff finds the only patch of food, wherever it lies within 35 mm" (
  turn: u8,
  distance: u8,
  tilt: u8,
  is_glued: Bool,
  is_in_corner: Bool,
) {
  from = if is_in_corner { Point { x: 205 * mm, y: -121 * mm } } else { origin }
  middle = from.ahead(F32(turn), 40 * mm - Int(distance) * 40 * mm / 255).kept_inside(5 * mm)
  paper =
    Paper(12, 12, at => Cell { is_glued, tough: if at.is_within(5 * mm, origin) { 0 } else { 4 } })
  var heap = Heap(), rng = random.new(turn)
  heap.add(Letter(0, Pose(middle, angle: F32(tilt)), paper))
  expect find_food(heap, from, edit rng) is some(food) and heap.has_food_at(food)
}

test "glue can't be smelled through another letter" {
  var heap = half_glued(), rng = random.new(1)
  heap.add(Letter(1, Pose(origin), Paper(200, 200, _ => Cell { tough: 4 })))
  expect find_food(heap, origin, edit rng) is none
  expect next_mouthful(heap, origin, edit rng) is none
}

test "damp paper is more tempting than dry glue, and damp glue is best of all" {
  var heap = half_glued()
  (plain, glue) = (Point { x: -20 * mm, y: 0 }, Point { x: 20 * mm, y: 0 })
  heap.spill(plain, :water(5 * mm))
  expect appeal(heap, plain) > appeal(heap, glue)
  heap.spill(glue, :water(5 * mm))
  expect appeal(heap, glue) > appeal(heap, plain)
}
