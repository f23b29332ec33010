import shading { direction, vec2 }
import ./geometry { Pose, origin }
import ./helpers { run_ticks }
import ./rain

const hand = Point { x: 20 * mm, y: -10 * mm }

test "a spray is six drops in a narrow fan, and the smallest goes as far as the throw" {
  var mailbox = Mailbox(1)
  angle = F32(each(0..6))
  spray(edit mailbox, hand, direction(angle) * 90)
  expect mailbox.drops.map(drop => drop.water) == [560, 480, 400, 320, 240, 160]
  expect mailbox.drops.all(drop => drop.from == hand and not drop.has_landed())

  // These are measured along the throw and across it.
  spots = mailbox.drops.map(drop => Pose(hand, angle: angle).to_local(drop.at))
  for number, spot in spots {
    expect (spot.x - (number + 1) * 15 * mm).abs() <= 3
    expect spot.y.abs() <= spot.x / 5 + 3
  }

  expect spots.any(spot => spot.y.abs() > mm)
}

test "however wild the flicks, their drops land in the box, and the oldest make way" {
  var mailbox = Mailbox(1)
  for flick in 0..30 { spray(edit mailbox, hand, direction(F32(flick)) * 1e6) }
  spray(edit mailbox, origin, vec2(60, 0))
  expect mailbox.drops.size == 150 and mailbox.drops[144..].all(drop => drop.from == origin)
  expect mailbox.drops.all(drop => drop.at.x.abs() < 210 * mm and drop.at.y.abs() < 126 * mm)
}

test "a sprinkled path is unbroken, even if the hand moves a little at a time" {
  var mailbox = Mailbox(1), last = hand
  step = each(1, 80) * mm
  for distance in step..=80 * mm by step {
    last = sprinkle(edit mailbox, last, hand.ahead(2, distance))
  }

  expect mailbox.drops.size == 7
  run_ticks(edit mailbox, rain.fall_time)
  for distance in 11..=77 { expect mailbox.heap.is_damp(hand.ahead(2, distance * mm)) }
}

test "a sprinkled path is unbroken across the edges of letters, and across lace" {
  var mailbox = Mailbox.after_rain()
  (from, to) = (Point { x: -190 * mm, y: each(-40, 60) * mm }, Point { x: 190 * mm, y: 80 * mm })
  _ = sprinkle(edit mailbox, from, to)
  run_ticks(edit mailbox, rain.fall_time)
  for distance in 11..=370 {
    expect mailbox.heap.is_damp(from.ahead(from.angle_to(to), distance * mm))
  }
}
