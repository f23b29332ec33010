test "a quarter turn takes a thing's right side to the bottom" {
  pose = Pose(Point { x: 500, y: 0 }, angle: 1.5707964)
  expect pose.to_mailbox(Point { x: 300, y: 0 }) == Point { x: 500, y: 300 }
  expect pose.to_local(Point { x: 500, y: 300 }) == Point { x: 300, y: 0 }
}

test "a place on a letter is found again" (x: i8, y: i8, turn: u8) {
  pose = Pose(Point { x: 1234, y: -987 }, angle: F32(turn))
  local = Point { x: Int(x) * 61, y: Int(y) * 43 }
  expect pose.to_local(pose.to_mailbox(local)) == local
}

test "a pose takes a place where the true rotation would, which is where it's drawn" (
  x: i8,
  y: i8,
  turn: i16,
) {
  pose = Pose(origin, angle: F32(turn) / 1000)
  local = Point { x: Int(x) * 79, y: Int(y) * 61 }
  drawn = Point.from_mm(local.to_mm().rotate(direction(pose.angle())))
  expect pose.to_mailbox(local).is_within(2, drawn)
}

expect Point { x: 900 * mm, y: -900 * mm }.kept_inside(10 * mm).to_mm() == vec2(200, -116)

// A Pose checks its slopes as it's made, and panics if they disagree.
test "every angle makes a pose that points that way" {
  for step in -70_000..70_000 {
    angle = F32(step) / 10_000
    expect (direction(Pose(origin, angle: angle).angle()) - direction(angle)).length() < 0.001
  }
}
