import ./geometry { origin }

// A snail with no water to spare, which may have sealed itself in.
fn parched(at: Point, is_sealed: Bool) -> Snail {
  var snail = Snail(at, 0, 100), heap = Heap(), rng = random.new(1)
  if is_sealed { snail.tick(edit heap, edit rng) }
  expect snail.moisture.is_sealed == is_sealed
  snail
}

fn drink_up(edit snails: [Snail]) {
  var drop = Drop { from: origin, at: origin, water: 900 }
  while drop.water > 0 { drop.share(edit snails) }
}

// Each is from 1 to 14 mm from the drop, so most are touching it.
data Neighbor { turn: u8, distance: u8, is_sealed: Bool }

test "a tap wakes the sleeper under it, whoever else is there to drink" (
  neighbors: List<Neighbor>,
  rank: u8,
) {
  var snails = neighbors.map(neighbor => {
    parched(origin.ahead(F32(neighbor.turn), mm + Int(neighbor.distance) * 5), neighbor.is_sealed)
  })

  number = Int(rank) % (snails.size + 1)
  snails.insert(number, parched(origin, true))
  drink_up(edit snails)
  expect not snails[number].moisture.is_sealed
}

test "what the sleeper leaves is shared by the snails that are touching the drop" {
  var snails =
    [parched(origin, true)] + [-3, 3, 12].map(x => parched(origin.ahead(0, x * mm), false))
  drink_up(edit snails)

  // The sleeper wakes after eight sips of 45. Then there are three rounds and a bit, and the air
  // takes 3 at each.
  expect snails.map(snail => snail.moisture.level) == [640, 280, 247, 100]
}
