// Places in the mailbox. The rules keep them in whole numbers, so that claims about them are exact.
// Drawing uses Vec2s, in millimeters. In both, x runs right and y runs down from the floor's
// middle.
import json { Json }
import math { pi }
import shading { Vec2, direction, vec2 }

// A Point has this many units to a millimeter.
pub const mm = 100

pub const floor_width = 420 * mm
pub const floor_height = 252 * mm

// A slope of 1 is kept as this whole number.
const unit = 262_144

pub data Point { x: Int, y: Int }
pub Point is Json

pub const origin = Point { x: 0, y: 0 }

pub fn Point.from_mm(at: Vec2) -> Point { nearest_point(at * F32(mm)) }

fn nearest_point(at: Vec2) -> Point {
  Point { x: at.x.round().to_int_clamped(), y: at.y.round().to_int_clamped() }
}

pub fn Point.to_mm(self) -> Vec2 { vec2(F32(@x), F32(@y)) / F32(mm) }

pub fn Point.plus(self, other: Point) -> Point { Point { x: @x + other.x, y: @y + other.y } }

pub fn Point.minus(self, other: Point) -> Point { Point { x: @x - other.x, y: @y - other.y } }

// The place that's reached by going this far at an angle, in radians.
pub fn Point.ahead(self, angle: F32, distance: Int) -> Point {
  @plus(nearest_point(direction(angle) * F32(distance)))
}

pub fn Point.angle_to(self, other: Point) -> F32 { F32(other.y - @y).atan2(F32(other.x - @x)) }

// The square of the distance between two places, for claims to measure by.
pub spec fn gap(a: Point, b: Point) -> Int { (a.x - b.x) * (a.x - b.x) + (a.y - b.y) * (a.y - b.y) }

pub fn Point.distance_squared(self, other: Point) -> Int {
  claim result == gap(self, other)

  (across, down) = (other.x - @x, other.y - @y)
  across * across + down * down
}

pub fn Point.is_within(self, distance: Int, other: Point) -> Bool {
  claim result == (gap(self, other) <= distance * distance)

  @distance_squared(other) <= distance * distance
}

// The nearest place that's at least `margin` from every edge of the floor.
pub fn Point.kept_inside(self, margin: Int) -> Point {
  (right, bottom) = (floor_width / 2 - margin, floor_height / 2 - margin)
  Point { x: @x.clamp(-right, right), y: @y.clamp(-bottom, bottom) }
}

pub fn Point.is_on_floor(self) -> Bool { self == @kept_inside(0) }

// Where something flat lies, and how it's turned. A turn is made of three shears, since a shear of
// whole numbers can be undone exactly, and a rounded rotation can't. The first and last have the
// slope `lean`, the tangent of half the angle, and the second has its `sine`. They only serve for a
// quarter turn each way, so for more the thing `is_reversed` first.
//
// The two slopes agree to within rounding, so a pose turns a thing and never stretches it.
pub data Pose { center: Point, is_reversed: Bool, lean: Int, sine: Int }
  where -unit <= lean <= unit
    and -unit <= sine <= unit
    and (sine * (unit * unit + lean * lean) - 2 * lean * unit * unit).abs() <= 4 * unit * unit

pub Pose is Json

pub fn Pose.new(center: Point, angle: F32 = 0) -> Pose {
  is_reversed = direction(angle).x < 0
  axis = direction(angle) * if is_reversed { -1 } else { 1 }
  Pose { center, is_reversed, lean: to_slope(axis.y / (1 + axis.x)), sine: to_slope(axis.y) }
}

fn to_slope(ratio: F32) -> Int { (ratio * F32(unit)).round().to_int_clamped(-unit, unit) }

// This is from -pi to pi.
pub fn Pose.angle(self) -> F32 {
  turn = 2 * F32(@lean).atan2(F32(unit))
  if not @is_reversed { turn } else if turn > 0 { turn - pi } else { turn + pi }
}

// A Point for proofs, whose numbers can't overflow.
pub spec data Place { x: Int, y: Int }

pub spec fn Pose.exact_local(self, at: Point) -> Place {
  (across, down) = (at.x - @center.x, at.y - @center.y)
  midway = across + (down * @lean + unit / 2).floor_div(unit)
  y = down - (midway * @sine + unit / 2).floor_div(unit)
  x = midway + (y * @lean + unit / 2).floor_div(unit)
  if @is_reversed { Place { x: -x, y: -y } } else { Place { x, y } }
}

// A place in the mailbox, as it's measured from the middle of the thing and along its sides.
pub fn Pose.to_local(self, at: Point) -> Point {
  claim @exact_local(at) == Place { x: result.x, y: result.y }

  (across, down) = (at.x - @center.x, at.y - @center.y)
  midway = across + rise(down, @lean)
  y = down - rise(midway, @sine)
  @reverse_if_needed(Point { x: midway + rise(y, @lean), y })
}

pub fn Pose.to_mailbox(self, local: Point) -> Point {
  // A place on a thing is found again exactly, however the thing lies.
  claim @exact_local(result) == Place { x: local.x, y: local.y }

  Point { x, y } = @reverse_if_needed(local)
  midway = x - rise(y, @lean)
  down = y + rise(midway, @sine)
  @center.plus(Point { x: midway - rise(down, @lean), y: down })
}

fn Pose.reverse_if_needed(self, at: Point) -> Point {
  if @is_reversed { origin.minus(at) } else { at }
}

// How far a slope rises over this distance, to the nearest whole number.
fn rise(distance: Int, slope: Int) -> Int { (distance * slope + unit / 2).floor_div(unit) }
