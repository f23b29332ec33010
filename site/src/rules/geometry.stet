// Places in the mailbox. The rules keep them in whole numbers, so that claims about them are exact.
// Drawing uses Vec2s, in millimeters. In both, x runs right and y runs down from the floor's
// middle.
import shading { Vec2, direction, vec2 }

// A Point has this many units to a millimeter.
pub const mm = 100

pub const floor_width = 420 * mm
pub const floor_height = 252 * mm

// The length of the Point that stands for a direction.
const unit_length = 16_384

pub data Point { x: Int, y: Int }

pub const origin = Point { x: 0, y: 0 }

pub fn Point.from_mm(at: Vec2) -> Point { nearest_point(at * F32(mm)) }

fn nearest_point(at: Vec2) -> Point {
  Point { x: at.x.round().to_int_clamped(), y: at.y.round().to_int_clamped() }
}

pub fn Point.to_mm(self) -> Vec2 { vec2(F32(@x), F32(@y)) / F32(mm) }

pub fn Point.plus(self, other: Point) -> Point { Point { x: @x + other.x, y: @y + other.y } }

pub fn Point.minus(self, other: Point) -> Point { Point { x: @x - other.x, y: @y - other.y } }

// The place that's reached by going this far at an angle, in radians.
pub fn Point.ahead(self, angle: F32, distance: Int) -> Point {
  @plus(nearest_point(direction(angle) * F32(distance)))
}

pub fn Point.angle_to(self, other: Point) -> F32 { F32(other.y - @y).atan2(F32(other.x - @x)) }

pub fn Point.distance_squared(self, other: Point) -> Int {
  (across, down) = (other.x - @x, other.y - @y)
  across * across + down * down
}

pub fn Point.is_within(self, distance: Int, other: Point) -> Bool {
  @distance_squared(other) <= distance * distance
}

// The nearest place that's at least `margin` from every edge of the floor.
pub fn Point.kept_inside(self, margin: Int) -> Point {
  (right, bottom) = (floor_width / 2 - margin, floor_height / 2 - margin)
  Point { x: @x.clamp(-right, right), y: @y.clamp(-bottom, bottom) }
}

// Where something flat lies, and which way its own x axis points.
pub data Pose { center: Point, axis: Point }

pub fn Pose.new(center: Point, angle: F32 = 0) -> Pose {
  Pose { center, axis: origin.ahead(angle, unit_length) }
}

pub fn Pose.angle(self) -> F32 { origin.angle_to(@axis) }

// A place in the mailbox, as it's measured from the middle of the thing and along its sides.
pub fn Pose.to_local(self, at: Point) -> Point {
  (x, y) = (at.x - @center.x, at.y - @center.y)
  Point { x: unscaled(x * @axis.x + y * @axis.y), y: unscaled(y * @axis.x - x * @axis.y) }
}

pub fn Pose.to_mailbox(self, local: Point) -> Point {
  Point {
    x: @center.x + unscaled(local.x * @axis.x - local.y * @axis.y),
    y: @center.y + unscaled(local.x * @axis.y + local.y * @axis.x),
  }
}

// This rounds to the nearest unit, or else a snail would creep across a letter that carried it.
fn unscaled(product: Int) -> Int { (product + unit_length / 2).floor_div(unit_length) }
