import ./geometry { mm, origin }
import ./paper { Cell, Paper }

fn card(id: Int) -> Letter {
  Letter(id, Pose(origin), Paper(100, 60, _ => Cell { layers: 1 }))
}

test "the top letter is gripped, even by a hole" {
  var heap = Heap()
  heap.add(card(4))
  heap.add(card(5))
  heap.bite(origin)
  expect grip_at(heap, origin) == Grip { id: 5, local: origin }
  expect grip_at(heap, Point { x: 51 * mm, y: 0 }) is none
}

test "a letter that's pulled by its end swings, and stays under the finger" {
  grip = Grip { id: 0, local: Point { x: 40 * mm, y: 0 } }
  finger = Point { x: 40 * mm, y: 20 * mm }
  pose = grip.pull(card(0), finger)
  expect pose.angle() > 0.05
  expect pose.to_mailbox(grip.local).is_within(3, finger)
}

test "no corner can be pulled through a wall" (x: i16, y: i16) {
  grip = Grip { id: 0, local: Point { x: 40 * mm, y: 10 * mm } }
  pose = grip.pull(card(0), Point { x: Int(x) * mm, y: Int(y) * mm })
  corner = pose.to_mailbox(Point { x: each(-50, 50) * mm, y: each(-30, 30) * mm })
  expect corner.is_within(2, corner.kept_inside(0))
}
