// Snails that crowd around the same food, or share a trail, keep their shells apart.
import ./geometry { mm }
import ./snail { Snail }

const elbow_room = 11 * mm

pub fn jostle(edit snails: [Snail]) {
  claim every number, before in old snails {
    snails[number].moisture == before.moisture
      and (not before.moisture.is_sealed or identical(snails[number], before))
  }

  for second in 1..snails.size {
    for first in 0..second {
      (here, there) = (snails[first].at, snails[second].at)
      if not here.is_within(elbow_room, there) { continue }
      push = (elbow_room - here.distance_squared(there).isqrt()) / 10 + 5
      snails[first].shove(here.angle_to(there), -push)
      snails[second].shove(here.angle_to(there), push)
    }
  }
}
