import ./geometry { mm, origin }

fn two_letters(upper: Cell = Cell {}) -> Heap {
  var heap = Heap()
  heap.add(Letter(7, Pose(origin), Paper(60, 40, _ => Cell { is_glued: true })))
  heap.add(Letter(8, Pose(origin), Paper(40, 20, _ => upper)))
  heap
}

fn eaten(heap: Heap) -> List<Int> { heap.letters.map(letter => letter.paper.eaten) }

test "the lower letter is only reached through a hole in the upper one" {
  var heap = two_letters()
  for _ in 0..4 { heap.bite(origin) }
  expect eaten(heap) == [0, 4]
  expect heap.exposed_at(origin).tastes_of_glue()
  for _ in 0..9 { heap.bite(origin) }
  expect eaten(heap) == [4, 4]
  expect heap.top_at(origin) is none
}

test "tough paper shields what's under it" {
  var heap = two_letters(upper: Cell { tough: 1 })
  for _ in 0..9 { heap.bite(origin) }
  expect eaten(heap) == [0, 3]
}

test "the part of a letter that sticks out can be eaten" {
  var heap = two_letters()
  heap.bite(Point { x: 25 * mm, y: 0 })
  expect eaten(heap) == [1, 0]
}

test "a hole goes with its letter, however that's turned" (x: i8, y: i8, turn: u8) {
  var heap = two_letters()
  hole = Point { x: 1050, y: 350 }
  for _ in 0..4 { heap.bite(hole) }

  pose = Pose(Point { x: Int(x) * mm, y: Int(y) * mm }, angle: F32(turn))
  heap.slide(1, pose)
  expect heap.top_at(pose.to_mailbox(hole)) != 1
  expect heap.top_at(pose.to_mailbox(Point { x: 1150, y: 350 })) == 1
}

test "a letter is found by its id after one below it has gone" {
  var heap = two_letters()
  heap.remove(0)
  expect heap.level_of(8) == 0
  expect heap.level_of(7) is none
}

test "slime stays on the letter that it was laid on" {
  var heap = two_letters()
  heap.spill(origin, :slime)
  away = Point { x: 100 * mm, y: 0 }
  heap.slide(1, Pose(away))
  expect heap.ground_at(away) == :fresh_slime
  expect heap.ground_at(origin) == :dry
}

test "whole paper keeps a spill off the letter under it" {
  var heap = two_letters()
  heap.spill(origin, :water(8 * mm))
  heap.slide(1, Pose(Point { x: 100 * mm, y: 0 }))
  expect heap.ground_at(origin) == :dry
}

test "a trail is hidden while a letter lies over it, and is felt again through a hole" {
  var heap = two_letters()
  spot = Point { x: 25 * mm, y: 5 * mm }
  heap.spill(spot, :slime)
  heap.slide(1, Pose(spot, angle: 1))
  expect heap.ground_at(spot) == :dry
  for _ in 0..4 { heap.bite(spot) }
  expect heap.ground_at(spot) == :fresh_slime
}

test "slime and damp turn with their letter" (turn: u8) {
  var heap = two_letters()
  (trail, puddle) = (Point { x: 15 * mm, y: 5 * mm }, Point { x: -15 * mm, y: 5 * mm })
  heap.spill(trail, :slime)
  heap.spill(puddle, :water(3 * mm))
  pose = Pose(Point { x: 90 * mm, y: -40 * mm }, angle: F32(turn))
  heap.slide(1, pose)
  expect heap.ground_at(pose.to_mailbox(trail)) == :fresh_slime
  expect heap.ground_at(pose.to_mailbox(puddle)) == :damp and heap.is_damp(pose.to_mailbox(puddle))
}

// A card near the origin. Each bit of `holes` cuts out one square in every block of sixteen.
data Card { x: i8, y: i8, turn: u8, holes: u16, square: Int where 1 <= it <= 4 }

fn heap_of(cards: [Card]) -> Heap {
  var heap = Heap()
  for id, card in cards {
    paper = Paper(30, 20, at => {
      (column, row) = (at.x.floor_div(card.square * mm), at.y.floor_div(card.square * mm))
      is_hole = (card.holes >> (row.floor_mod(4) * 4 + column.floor_mod(4))) & 1 == 1
      if is_hole { no_paper } else { Cell {} }
    })

    center = Point { x: Int(card.x) * 15, y: Int(card.y) * 15 }
    heap.add(Letter(id, Pose(center, angle: F32(card.turn)), paper))
  }

  heap
}

test "a spill marks all the ground that shows around it, whichever surface that is" (
  cards: List<Card>,
) {
  var heap = heap_of(cards)
  (spill, ground, inside, outside) = each(
    (Spill.slime, Ground.fresh_slime, 90, 4 * mm),
    (Spill.water(8 * mm), Ground.damp, 6 * mm, 9 * mm),
  )

  heap.spill(origin, spill)
  for step in 0..=200 {
    expect heap.ground_at(origin.ahead(F32(step), inside * step / 200)) == ground
    expect heap.ground_at(origin.ahead(F32(step), outside + step)) == :dry
  }
}
