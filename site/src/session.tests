import test_tabs { BrowserTab, css, wait }
import ./looking { color_at, look, open_mailbox, point_at, twin_after }
import ./rules/design { Design }
import ./rules/geometry { origin }
import ./rules/snail { Snail }

with test_tabs

fn run(edit twin: Mailbox, ticks: Int) {
  for _ in 0..ticks { twin.tick() }
}

// Whether it's awake and by itself, and has dry plain paper in mind.
fn is_easily_tempted(twin: Mailbox, snail: Snail) -> Bool {
  food = snail.food() else return false
  not snail.moisture.is_sealed
    and not twin.heap.exposed_at(food).is_glued
    and not twin.heap.is_damp(food)
    and twin.snails.count(other => other.at.is_within(8 * mm, snail.at)) == 1
}

test "letting go of a letter sends a snail to its glue, with no further touch" {
  set_time_limit(6m)
  var twin = twin_after(1)
  tab = open_mailbox()
  wait(500ms)

  // The pink letter is held by the glue below its stamp, and that's brought 20 mm from the snail.
  pink = copy twin.heap.letters[6]
  glue = pink.pose.to_mailbox(Point.from_mm(Design(pink.id).stamp() + vec2(0, 14.5)))
  number = twin.snails.find_where(snail => {
    is_easily_tempted(twin, snail)
      and not pink.spans(snail.at)
      and snail.at.x > 0
      and snail.at.y.abs() < 60 * mm
  }) else panic("no snail is alone on plain paper")

  there = twin.snails[number].at.plus(Point { x: -20 * mm, y: 0 })
  point_at(tab, twin.snails[number].at)
  point_at(tab, glue)
  tab.pointer_down()
  point_at(tab, there)
  tab.pointer_up()
  look(tab)

  twin.drag(Grip { id: pink.id, local: pink.pose.to_local(glue) }, there)
  twin.let_go()
  run(edit twin, 30)
  food = twin.snails[number].food() else panic("the snail has no food in mind")
  expect twin.heap.top_at(food) == 6 and twin.heap.exposed_at(food).tastes_of_glue()
  circle = color_at(tab, food.ahead(0, 4 * mm))
  expect circle.r > 200 and circle.g > 160 and circle.b < 80
}
