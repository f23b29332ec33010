// The water that the viewer's hand lays down or throws.
import shading { Vec2 }
import ./geometry { Point, mm }
import ./mailbox { Mailbox }

// Drops this far apart leave an unbroken damp path.
const sprinkle_gap = 11 * mm
const sprinkle_water = 420

// Lays a line of drops, and returns where the last one went.
pub fn sprinkle(edit mailbox: Mailbox, from: Point, to: Point) -> Point {
  var last = from
  while not last.is_within(sprinkle_gap, to) {
    next = last.ahead(last.angle_to(to), sprinkle_gap)
    mailbox.flick(last, next, water: sprinkle_water)
    last = next
  }

  last
}

// The smallest drops of a spray fly the farthest. `throw` is in millimeters.
pub fn spray(edit mailbox: Mailbox, from: Point, throw: Vec2) {
  for drop in 1..=6 {
    stray = throw.perpendicular() * (F32(Random.below(41) - 20) / 100)
    to = from.plus(Point.from_mm((throw + stray) * (F32(drop) / 6)))
    mailbox.flick(from, to, water: 640 - drop * 80)
  }
}
