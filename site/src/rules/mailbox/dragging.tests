import ../helpers { run_seconds, run_ticks }
import ../paper { Cell, Paper }
import ../samples { pink_id, pink_level }

// The pink letter, held by its middle.
const pink_grip = Grip { id: pink_id, local: origin }

test "a dragged letter carries the snails and drops that are on it, and no others" {
  var mailbox = Mailbox(3)
  middle = mailbox.heap.letters[pink_level].pose.center
  mailbox.flick(origin, middle)
  run_ticks(edit mailbox, rain.fall_time)

  before = copy mailbox
  shift = Point { x: 30 * mm, y: 10 * mm }
  mailbox.drag(pink_grip, middle.plus(shift))
  expect mailbox.drops[0].at == middle.plus(shift)
  expect mailbox.snails != before.snails
  for number, snail in before.snails {
    expected = if before.heap.letters[pink_level].spans(snail.at) {
      snail.at.plus(shift)
    } else {
      snail.at
    }

    expect mailbox.snails[number].at.is_within(3, expected)
  }
}

// Takes the top letter once around a circle, in the small steps that a hand makes.
fn stir(edit mailbox: Mailbox, radius: Int, after_step: fn(edit Mailbox)) {
  start = mailbox.heap.letters[pink_level].pose.center
  for step in 1..=314 {
    mailbox.drag(pink_grip, start.ahead(0, -radius).ahead(F32(step) * 0.02, radius))
    after_step(edit mailbox)
  }
}

fn count_on_top(mailbox: Mailbox) -> Int {
  mailbox.snails.count(snail => mailbox.heap.letters[pink_level].spans(snail.at))
}

test "a letter that's dragged in small steps doesn't scoop up the snails and drops that it meets" {
  var mailbox = Mailbox(3)
  for k in 0..40 { mailbox.flick(origin, origin.ahead(F32(k), k * 3 * mm)) }
  run_ticks(edit mailbox, rain.fall_time)

  before = copy mailbox
  letter = before.heap.letters[pink_level]
  stir(edit mailbox, each(30, 120) * mm, (edit _) => {})
  for number, snail in before.snails {
    if not letter.spans(snail.at) { expect mailbox.snails[number] == snail }
  }

  for number, drop in before.drops {
    if not letter.spans(drop.at) { expect mailbox.drops[number].at == drop.at }
  }
}

test "passengers keep their places on a letter that's swung about by its corner" {
  var mailbox = Mailbox(3)
  grip = Grip { ..pink_grip, local: Point { x: 50 * mm, y: 30 * mm } }
  start = mailbox.heap.letters[pink_level].pose.to_mailbox(grip.local)
  mailbox.flick(origin, start)
  run_ticks(edit mailbox, rain.fall_time)

  before = copy mailbox
  for step in 1..=300 { mailbox.drag(grip, start.ahead(-1, step * 15)) }

  (from, to) = (before.heap.letters[pink_level], mailbox.heap.letters[pink_level])
  expect (to.pose.angle() - from.pose.angle()).abs() > 0.2
  expect to.pose.to_local(mailbox.drops[0].at) == grip.local
  for number, snail in before.snails {
    if not from.spans(snail.at) { continue }
    seat = from.pose.to_local(snail.at)
    expect to.pose.to_local(mailbox.snails[number].at) == seat
  }
}

test "passengers keep their places in a long straight drag, however the letter lies" {
  set_time_limit(3m)
  var mailbox = Mailbox(3)
  corner = Grip { ..pink_grip, local: Point { x: 50 * mm, y: 30 * mm } }
  held = mailbox.heap.letters[pink_level].pose.to_mailbox(corner.local)
  mailbox.drag(corner, held.ahead(2, each(30..50) * 40))
  mailbox.let_go()

  before = copy mailbox
  from = before.heap.letters[pink_level]
  for step in 1..=300 {
    mailbox.drag(pink_grip, from.pose.center.ahead(0, step * 20))
  }

  for number, snail in before.snails {
    if not from.spans(snail.at) { continue }
    seat = mailbox.heap.letters[pink_level].pose.to_local(mailbox.snails[number].at)
    expect seat == from.pose.to_local(snail.at)
  }
}

// A few may crawl aboard by themselves as it passes.
test "a long drag among crawling snails doesn't gather them on the letter" {
  var mailbox = Mailbox(3)
  expect count_on_top(mailbox) == 15
  stir(edit mailbox, 120 * mm, (edit stirred) => stirred.tick())
  expect count_on_top(mailbox) <= 18
}

test "what a letter has slipped under is carried once it's been let go and taken again" {
  var mailbox = Mailbox(3)
  middle = mailbox.heap.letters[pink_level].pose.center
  there = middle.plus(Point { x: 120 * mm, y: 0 })
  mailbox.flick(origin, there)
  run_ticks(edit mailbox, rain.fall_time)
  mailbox.drag(pink_grip, there)
  mailbox.let_go()

  before = copy mailbox
  mailbox.drag(pink_grip, middle)
  expect mailbox.drops[0].at == middle
  for number, snail in before.snails {
    is_on_it = before.heap.letters[pink_level].spans(snail.at)
    expect (mailbox.snails[number].at != snail.at) == is_on_it
  }
}

test "a drop that lands on a held letter is carried, but not while it's still falling" {
  var mailbox = Mailbox(3)
  middle = mailbox.heap.letters[pink_level].pose.center
  mailbox.flick(origin, middle)
  mailbox.drag(pink_grip, middle.plus(Point { x: 10 * mm, y: 0 }))
  expect mailbox.drops[0].at == middle
  run_ticks(edit mailbox, rain.fall_time)
  mailbox.drag(pink_grip, middle.plus(Point { x: 30 * mm, y: 0 }))
  expect mailbox.drops[0].at.is_within(3, middle.plus(Point { x: 20 * mm, y: 0 }))
}

test "a buried letter slides out from under the snails above it" {
  var mailbox = Mailbox(3)
  before = copy mailbox
  mailbox.drag(Grip { id: 3, local: origin }, origin)
  for number, snail in before.snails {
    expect (mailbox.snails[number].at != snail.at) == (before.heap.top_at(snail.at) == 0)
  }
}

// The card is held by the middle of its amber patch, which is 10 mm across.
const card_grip = Grip { id: 1, local: origin }
const beside_grazer = Point { x: 25 * mm, y: 0 }

// Snail 0 is grazing a plain sheet, and the rest are sealed in 50 mm to its right. The card is far
// off, and `has_lid` puts a third letter, too tough to eat, between the snails.
fn grazing_mailbox(has_lid: Bool = false) -> Mailbox {
  var heap = Heap(), rng = random.new(1), sleeper = Snail(Point { x: 50 * mm, y: 0 }, 0, 100)
  heap.add(Letter(0, Pose(origin), Paper(200, 200, _ => Cell {})))
  card = Paper(20, 20, at => Cell { is_glued: at.is_within(5 * mm, origin) })
  heap.add(Letter(1, Pose(Point { x: -180 * mm, y: 0 }), card))
  if has_lid {
    heap.add(Letter(2, Pose(beside_grazer), Paper(24, 24, _ => Cell { tough: 4 })))
  }

  var grazer = Snail(origin, 0, 1000)
  grazer.tempt(heap, origin)
  grazer.tick(edit heap, edit rng)
  sleeper.tick(edit heap, edit rng)
  expect grazer.activity == :grazing(origin) and sleeper.moisture.is_sealed
  Mailbox {
    heap,
    snails: [grazer] + List.filled(snail_count - 1, sleeper),
    postman: Postman(3),
    rng,
  }
}

fn wants_glue_of(mailbox: Mailbox, snail: Snail, level: Int) -> Bool {
  food = snail.food() else return false
  mailbox.heap.top_at(food) == level and mailbox.heap.exposed_at(food).tastes_of_glue()
}

test "glue that's slid up to a grazing snail tempts it, and a sleeper just as close sleeps on" {
  var mailbox = grazing_mailbox()
  sleeper = copy mailbox.snails[1]
  mailbox.drag(card_grip, beside_grazer)
  mailbox.let_go()
  run_seconds(edit mailbox, 2)
  expect wants_glue_of(mailbox, mailbox.snails[0], 1) and mailbox.snails[0].at.x > 5 * mm
  expect mailbox.snails[1] == sleeper
  run_seconds(edit mailbox, 5)
  expect mailbox.heap.letters[1].paper.cells.any(cell => cell.is_glued and cell.layers < 4)
}

test "glue that's slid under a third letter tempts nobody, and isn't eaten" {
  var mailbox = grazing_mailbox(has_lid: true)
  mailbox.drag(card_grip, beside_grazer)
  before = copy mailbox.snails
  mailbox.let_go()
  expect mailbox.snails == before
  run_seconds(edit mailbox, 60)
  expect mailbox.heap.letters[0].paper.eaten > 0 and mailbox.heap.letters[1].paper.eaten == 0
}

// The crumb's edge is within 35 mm of the snail, which has its nose in an opened layer, the best of
// dry plain food. In the corner, the crumb may be pressed against the walls.
test "a crumb of glue that's let go near a snail is eaten, wherever it lies" (
  turn: u8,
  distance: u8,
  tilt: u8,
  is_in_corner: Bool,
) {
  set_time_limit(3m)
  from = if is_in_corner { Point { x: 196 * mm, y: -112 * mm } } else { origin }
  middle = from.ahead(F32(turn), 37 * mm - Int(distance) * 10).kept_inside(2 * mm)
  var heap = Heap(), snail = Snail(from, 0, 1000)
  heap.add(Letter(0, Pose(from), Paper(12, 12, _ => Cell { layers: 2 })))
  crumb = Paper(4, 4, at => Cell {
    layers: if at.is_within(2 * mm, origin) { 4 } else { 0 },
    is_glued: true,
  })

  heap.add(Letter(1, Pose(middle, angle: F32(tilt)), crumb))
  snail.tempt(heap, from)

  var mailbox = Mailbox { ..grazing_mailbox(), heap, hand: :moving(1) }
  mailbox.snails[0] = snail
  mailbox.let_go()
  expect wants_glue_of(mailbox, mailbox.snails[0], 1)
  run_seconds(edit mailbox, 12)
  expect mailbox.heap.letters[1].paper.eaten > 0
}
