// The mailbox that a first visit finds.
part of mailbox

// Where the first letters lie, from the bottom up.
const first_places = [
  vec2(0, 66),
  vec2(-6, -64),
  vec2(-116, -60),
  vec2(104, 58),
  vec2(-112, 54),
  vec2(96, -54),
  vec2(-14, 0),
]

// Where the snails had been grazing before the visitor came.
const old_pastures = [vec2(128, 84), vec2(-160, -44), vec2(8, -38)]

pub fn Mailbox.new(seed: u16) -> Mailbox {
  var rng = random.new(seed), heap = Heap(), snails = List<Snail>()
  for level, place in first_places {
    id = Int(seed) + level
    pose = Pose(Point.from_mm(place), angle: F32(rng.float() * 0.5 - 0.25))
    heap.add(Letter(id, pose, mill.make_paper(Design(id))))
  }

  for index in 0..snail_count {
    at = Point { x: rng.between(-180, 190) * mm, y: rng.between(-105, 105) * mm }
    snails.push(Snail(at, smell.any_angle(edit rng), rng.between(250, 900), pause: index))
  }

  Mailbox { heap, snails, postman: Postman(Int(seed) + first_places.size), rng }
}

// The mailbox that a visitor finds: a shower is just ending, and the snails have made a start.
pub fn Mailbox.after_rain() -> Mailbox {
  var mailbox = Mailbox(3)
  for place in old_pastures { graze_bare(edit mailbox.heap, place) }
  mailbox.ticks = 58 * weather.ticks_per_second
  for _ in 0..40 * weather.ticks_per_second { mailbox.tick() }
  mailbox
}

fn graze_bare(edit heap: Heap, middle: Vec2) {
  for y in -60..=60 {
    for x in -60..=60 {
      at = middle + vec2(F32(x), F32(y)) * 0.7
      depth = 22 + noise(at / 13) * 20 - (at - middle).length()
      for _ in 0..depth.to_int_clamped(0, 4) { heap.bite(Point.from_mm(at)) }
    }
  }
}
