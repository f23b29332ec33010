// Places in the mailbox. The rules keep them in whole numbers, so that claims about them are exact.
// Drawing uses Vec2s, in millimeters. In both, x runs right and y runs down from the floor's
// middle.
import shading { Vec2, direction, vec2 }

// A Point has this many units to a millimeter.
pub const mm = 100

pub const floor_width = 420 * mm
pub const floor_height = 252 * mm

// The length of the Point that stands for a direction.
const unit_length = 16_384

pub data Point { x: Int, y: Int }

pub const origin = Point { x: 0, y: 0 }

pub fn Point.from_mm(at: Vec2) -> Point { nearest_point(at * F32(mm)) }

fn nearest_point(at: Vec2) -> Point {
  Point { x: at.x.round().to_int_clamped(), y: at.y.round().to_int_clamped() }
}

pub fn Point.to_mm(self) -> Vec2 { vec2(F32(@x), F32(@y)) / F32(mm) }

pub fn Point.plus(self, other: Point) -> Point { Point { x: @x + other.x, y: @y + other.y } }

pub fn Point.minus(self, other: Point) -> Point { Point { x: @x - other.x, y: @y - other.y } }

// The place that's reached by going this far at an angle, in radians.
pub fn Point.ahead(self, angle: F32, distance: Int) -> Point {
  @plus(nearest_point(direction(angle) * F32(distance)))
}

pub fn Point.angle_to(self, other: Point) -> F32 { F32(other.y - @y).atan2(F32(other.x - @x)) }

// The square of the distance between two places, for claims to measure by.
pub spec fn gap(a: Point, b: Point) -> Int { (a.x - b.x) * (a.x - b.x) + (a.y - b.y) * (a.y - b.y) }

pub fn Point.distance_squared(self, other: Point) -> Int {
  claim result == gap(self, other)

  (across, down) = (other.x - @x, other.y - @y)
  across * across + down * down
}

pub fn Point.is_within(self, distance: Int, other: Point) -> Bool {
  claim result == (gap(self, other) <= distance * distance)

  @distance_squared(other) <= distance * distance
}

// The nearest place that's at least `margin` from every edge of the floor.
pub fn Point.kept_inside(self, margin: Int) -> Point {
  (right, bottom) = (floor_width / 2 - margin, floor_height / 2 - margin)
  Point { x: @x.clamp(-right, right), y: @y.clamp(-bottom, bottom) }
}

// Where something flat lies, and which way its own x axis points. The axis is as long as a unit, to
// within rounding, so a pose turns a thing and never stretches it.
pub data Pose { center: Point, axis: Point }
  where -unit_length <= axis.x <= unit_length
    and -unit_length <= axis.y <= unit_length
    and (axis.x * axis.x + axis.y * axis.y - unit_length * unit_length).abs() <= 2 * unit_length

pub fn Pose.new(center: Point, angle: F32 = 0) -> Pose {
  Pose { center, axis: origin.ahead(angle, unit_length) }
}

pub fn Pose.angle(self) -> F32 { origin.angle_to(@axis) }

// A Point for proofs, whose numbers can't overflow.
pub spec data Place { x: Int, y: Int }

pub spec fn Pose.exact_local(self, at: Point) -> Place {
  (across, down) = (at.x - @center.x, at.y - @center.y)
  Place {
    x: (across * @axis.x + down * @axis.y + unit_length / 2).floor_div(unit_length),
    y: (down * @axis.x - across * @axis.y + unit_length / 2).floor_div(unit_length),
  }
}

// A place in the mailbox, as it's measured from the middle of the thing and along its sides.
pub fn Pose.to_local(self, at: Point) -> Point {
  claim @exact_local(at) == Place { x: result.x, y: result.y }

  (x, y) = (at.x - @center.x, at.y - @center.y)
  Point { x: unscaled(x * @axis.x + y * @axis.y), y: unscaled(y * @axis.x - x * @axis.y) }
}

pub fn Pose.to_mailbox(self, local: Point) -> Point {
  Point {
    x: @center.x + unscaled(local.x * @axis.x - local.y * @axis.y),
    y: @center.y + unscaled(local.x * @axis.y + local.y * @axis.x),
  }
}

// A place that's within a meter of a thing's middle is found again, however the thing lies, to
// within a seventh of a millimeter.
pub proof fn is_found_again(pose: Pose, local: Point) {
  require local.x.abs() <= 1000 * mm and local.y.abs() <= 1000 * mm
  claim (pose.to_local(pose.to_mailbox(local)).x - local.x).abs() <= 14
  claim (pose.to_local(pose.to_mailbox(local)).y - local.y).abs() <= 14

  turned = pose.to_mailbox(local).minus(pose.center)
  turns_back(pose, local.x, local.y, turned.x, turned.y)
  turns_back(pose, local.y, -local.x, turned.y, -turned.x)
}

// Turning there and back multiplies x by the square of the axis's length, and adds two roundings.
proof fn turns_back(pose: Pose, x: Int, y: Int, turned_x: Int, turned_y: Int) {
  spec (cos, sin) = (pose.axis.x, pose.axis.y)
  spec slip_x = turned_x * unit_length - (x * cos - y * sin)
  spec slip_y = turned_y * unit_length - (x * sin + y * cos)

  require x.abs() <= 1000 * mm
  require slip_x.abs() <= unit_length / 2 and slip_y.abs() <= unit_length / 2

  claim (turned_x * cos + turned_y * sin - x * unit_length).abs() <= 14 * unit_length

  spec stretch = cos * cos + sin * sin - unit_length * unit_length

  // The error has three parts, and each of them is small.
  prove (turned_x * cos + turned_y * sin - x * unit_length) * unit_length
    == x * stretch + slip_x * cos + slip_y * sin
  bounds_product(x, 1000 * mm, stretch, 2 * unit_length)
  bounds_product(slip_x, unit_length / 2, cos, unit_length)
  bounds_product(slip_y, unit_length / 2, sin, unit_length)
}

proof fn bounds_product(a: Int, most_a: Int, b: Int, most_b: Int) {
  require -most_a <= a <= most_a and -most_b <= b <= most_b
  claim -most_a * most_b <= a * b <= most_a * most_b
}

// This rounds to the nearest unit, or else a snail would creep across a letter that carried it.
fn unscaled(product: Int) -> Int { (product + unit_length / 2).floor_div(unit_length) }
