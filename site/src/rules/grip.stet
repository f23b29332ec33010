// A finger on a letter.
import shading { Vec2, direction, vec2 }
import ./geometry { Point, Pose, floor_height, floor_width }
import ./heap { Heap, Letter }

// The larger this is, in millimeters, the less a letter swings when it's pulled by a corner.
const friction_radius: F32 = 85

// `local` is the place on the letter that's held.
pub data Grip { id: Int, local: Point }

// A fingertip is wider than a hole, so it takes the top letter even where that's lace.
pub fn grip_at(heap: Heap, at: Point) -> Grip? {
  level = try heap.letters.find_last_where(letter => letter.spans(at))
  Grip { id: heap.letters[level].id, local: heap.letters[level].pose.to_local(at) }
}

// Where the letter comes to lie when the finger moves to a new place.
pub fn Grip.pull(self, letter: Letter, to: Point) -> Pose {
  held = letter.pose.to_mailbox(@local)
  (lever, motion) = (held.minus(letter.pose.center).to_mm(), to.minus(held).to_mm())
  swing = lever.cross(motion) / (lever.length_squared() + friction_radius * friction_radius)
  angle = letter.pose.angle() + swing.clamp(-0.2, 0.2)
  within_walls(letter.size(), to.to_mm() - @local.to_mm().rotate(direction(angle)), angle)
}

// The nearest pose at which a letter of this size lies wholly on the floor.
pub fn within_walls(size: Vec2, center: Vec2, angle: F32) -> Pose {
  tilt = direction(angle).abs()
  footprint = vec2(size.x * tilt.x + size.y * tilt.y, size.x * tilt.y + size.y * tilt.x)
  room = (Point { x: floor_width, y: floor_height }.to_mm() - footprint) / 2
  Pose(Point.from_mm(center.min(room).max(room * -1)), angle: angle)
}
