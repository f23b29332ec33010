import ./geometry { Pose, origin }
import ./heap { Letter }
import ./paper { Cell, Paper }

test "a mouthful takes one layer, even from a letter that lies at an angle" (turn: u8) {
  var heap = Heap()
  heap.add(Letter(0, Pose(origin, angle: F32(turn)), Paper(10, 10, _ => Cell {})))
  rasp(edit heap, origin)
  expect heap.exposed_at(origin).layers == 3
  expect heap.letters[0].paper.cells.all(cell => cell.layers >= 3)
}

test "a mouthful at the edge of a letter spares the one beneath" (across: i8, turn: u8) {
  var heap = Heap()
  heap.add(Letter(0, Pose(origin), Paper(30, 30, _ => Cell {})))
  heap.add(Letter(1, Pose(origin, angle: F32(turn)), Paper(10, 10, _ => Cell {})))
  inside = heap.letters[1].pose.to_mailbox(Point { x: 480, y: Int(across) * 3 })
  rasp(edit heap, inside)
  expect heap.letters[0].paper.eaten == 0 and 4 <= heap.letters[1].paper.eaten <= 16
}

test "the teeth miss no cell near the middle, at any angle" (turn: u8, x: i8, y: i8) {
  var heap = Heap()
  heap.add(Letter(0, Pose(origin, angle: F32(turn)), Paper(10, 10, _ => Cell {})))
  middle = Point { x: Int(x), y: Int(y) }
  rasp(edit heap, middle)
  for step in 0..20 {
    expect heap.exposed_at(middle.ahead(F32(step), step * 5)).layers == 3
  }
}
