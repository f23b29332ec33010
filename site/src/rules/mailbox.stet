// Everything in the mailbox, and the order in which it moves. Nothing here needs a GPU.
import random { Rng }
import shading { vec2 }
import ./design { Design }
import ./geometry { Point, Pose, mm }
import ./heap { Heap, Letter }
import ./mill
import ./smell
import ./snail { Snail }

pub const ticks_per_second = 60
pub const snail_count = 48

const drying_time = 16
const elbow_room = 9 * mm

// Where the first letters lie, from the bottom up.
const first_places = [
  vec2(0, 66),
  vec2(-6, -64),
  vec2(-116, -60),
  vec2(104, 58),
  vec2(-112, 54),
  vec2(96, -54),
  vec2(-14, 0),
]

pub type Mailbox {
  pub readonly heap: Heap,
  pub readonly snails: List<Snail>,
  pub readonly ticks: Int = 0,
  rng: Rng,
}
  // No snail is ever lost, and none ever dries out.
  claim @snails.size == snail_count
  claim every snail in @snails { snail.moisture.level > 0 }

pub fn Mailbox.new(seed: u16) -> Mailbox {
  var rng = random.new(seed), heap = Heap(), snails = List<Snail>()
  for level, place in first_places {
    id = Int(seed) + level
    pose = Pose(Point.from_mm(place), angle: F32(rng.float() * 0.5 - 0.25))
    heap.add(Letter(id, pose, mill.make_paper(Design(id))))
  }

  for index in 0..snail_count {
    at = Point { x: rng.between(-180, 190) * mm, y: rng.between(-105, 105) * mm }
    snails.push(Snail(at, smell.any_angle(edit rng), rng.between(700, 1000), pause: index))
  }

  Mailbox { heap, snails, rng }
}

pub fn Mailbox.tick(edit self) {
  @ticks += 1
  for edit snail in @snails { snail.tick(edit @heap, edit @rng) }
  if @ticks % 6 == 0 { jostle(edit @snails) }
  if @ticks % drying_time == 0 { @heap.dry() }
}

// Snails that crowd around the same food edge apart, so that their shells don't overlap.
fn jostle(edit snails: [Snail]) {
  for second in 1..snails.size {
    for first in 0..second {
      (here, there) = (snails[first].at, snails[second].at)
      if not here.is_within(elbow_room, there) { continue }
      snails[first].shove(here.angle_to(there), -14)
      snails[second].shove(here.angle_to(there), 14)
    }
  }
}
