import ./geometry { Pose, origin }
import ./heap { Letter }
import ./paper { Cell, Paper }

// The glue is on the right.
fn half_glued() -> Heap {
  var heap = Heap()
  heap.add(Letter(0, Pose(origin), Paper(200, 200, at => Cell { is_glued: at.x > 0 })))
  heap
}

test "glue is preferred to plain paper" {
  var rng = random.new(each(0..10))
  expect find_food(half_glued(), origin, edit rng) is some(food) and food.x > 0
}

test "a spot of glue that's close by is preferred to the plain paper all around" {
  spot = Point { x: 20 * mm, y: 0 }
  var heap = Heap(), rng = random.new(each(0..10))
  paper = Paper(200, 200, at => Cell { is_glued: at.is_within(12 * mm, spot) })
  heap.add(Letter(0, Pose(origin), paper))
  expect find_food(heap, origin, edit rng) is some(food) and heap.exposed_at(food).is_glued
}

test "glue can't be smelled through another letter" {
  var heap = half_glued(), rng = random.new(1)
  heap.add(Letter(1, Pose(origin), Paper(200, 200, _ => Cell { tough: 4 })))
  expect find_food(heap, origin, edit rng) is none
  expect next_mouthful(heap, origin, edit rng) is none
}

test "damp paper is more tempting than dry glue, and damp glue is best of all" {
  var heap = half_glued()
  (plain, glue) = (Point { x: -20 * mm, y: 0 }, Point { x: 20 * mm, y: 0 })
  heap.spill(plain, :water(5 * mm))
  expect appeal(heap, plain) > appeal(heap, glue)
  heap.spill(glue, :water(5 * mm))
  expect appeal(heap, glue) > appeal(heap, plain)
}
