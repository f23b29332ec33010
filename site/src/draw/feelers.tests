import test_tabs { css, wait }
import ../looking { color_at, color_close_up, look }
import ../rules/helpers { run_seconds, run_ticks }
import ../rules/mailbox { Mailbox }
import ../rules/weather { ticks_per_second }
import ../visiting {
  is_in_close_up, is_under_another, open_mailbox, point_at, twin_after, zoom_right_in,
}

with test_tabs

test "pointing at a snail shows its name and its water" {
  set_time_limit(6m)
  (tab, twin) = (open_mailbox(), twin_after(1))
  zillah = twin.snails[47]
  saved = (F64(zillah.saved) / 1000.0).to_fixed(1)
  point_at(tab, zillah.at)
  look(tab)
  expect tab.texts(css(".nametag h2")) == ["Zillah"]
  expect tab.texts(css(".nametag .muted"))
    == ["Water {zillah.moisture.level / 10}% · trails have saved {saved} bellyfuls"]

  top_of_gauge = color_at(tab, zillah.at.plus(Point { x: 0, y: -14 * mm }))
  expect top_of_gauge.r < 100 and top_of_gauge.b > 220
}

test "a crawling snail's food is circled in gold" {
  set_time_limit(6m)
  (tab, twin) = (open_mailbox(), twin_after(1))
  traveler = twin.snails.find_where(snail => {
    snail.activity is :crawling(food, _)
      and not snail.at.is_within(25 * mm, food)
      and twin.snails.count(other => other.at.is_within(15 * mm, snail.at)) == 1
  }) else panic("no snail is traveling alone")

  point_at(tab, twin.snails[traveler].at)
  look(tab)
  food = twin.snails[traveler].food() else panic("a crawling snail has food in mind")
  circle = color_at(tab, food.ahead(0, 4 * mm))
  expect circle.r > 200 and circle.g > 160 and circle.b < 80
}

// The end of one of the snail's routes that's on this ground, and whose dot no later one overlaps.
fn dot_on(twin: Mailbox, snail: Snail, ground: Ground) -> Point? {
  :crawling(food, _) = snail.activity else return none
  if snail.at.is_within(20 * mm, food) { return none }
  ends = route.sense(twin.heap, snail.at, snail.heading)
    .filter(way => way.leads_nearer(snail.at, food))
    .map(way => way.end())

  for k, end in ends {
    is_clear = not ends[k + 1..].any(later => later.is_within(120, end))
    if is_clear and is_in_close_up(end) and twin.heap.ground_at(end) == ground { return end }
  }

  none
}

// A snail that can be pointed at now, and that will have both kinds of dot after a look.
fn snail_at_trailside(twin: Mailbox) -> (Point, Point, Point)? {
  var seen = copy twin
  run_ticks(edit seen, ticks_per_second / 2)
  for number, snail in seen.snails {
    if is_under_another(twin, number) { continue }
    on_trail = dot_on(seen, snail, :fresh_slime) else continue
    on_dry = dot_on(seen, snail, :dry) else continue
    return (twin.snails[number].at, on_trail, on_dry)
  }

  none
}

test "a watched snail's dots are blue on a fresh trail, and orange on dry paper" {
  set_time_limit(6m)
  var twin = twin_after(1)
  tab = open_mailbox()
  wait(500ms)
  while snail_at_trailside(twin) is none {
    run_seconds(edit twin, 1)
    wait(1s)
  }

  (snail, on_trail, on_dry) = snail_at_trailside(twin) else panic("one has just been found")
  point_at(tab, snail)
  zoom_right_in(tab)
  look(tab)
  (blue, orange) = (color_close_up(tab, on_trail), color_close_up(tab, on_dry))
  expect blue.r < 90 and blue.g > 200 and blue.b > 230
  expect orange.r > 230 and 100 < orange.g < 150 and orange.b < 90
}
