import shading { direction }
import test_tabs { BrowserTab, css, open_tab, wait }
import ./draw/figure { Figure }
import ./looking {
  Color, all_places, around, color_at, color_close_up, colors, is_in_view, look, places,
  wait_for_places,
}
import ./nametag { names }
import ./rules/design { Design, distance_to_stamp }
import ./rules/film { Ground }
import ./rules/geometry { Point, mm, origin }
import ./rules/grip { Grip, grip_at }
import ./rules/helpers { come_back, run_seconds, run_ticks, text_of }
import ./rules/mailbox { Mailbox }
import ./rules/paper { Layer }
import ./rules/route
import ./rules/samples { on_yellow, pink_level, with_twelve_letters, with_yellow_lace }
import ./rules/snail { Snail }
import ./rules/sprinkler { sprinkle }
import ./rules/weather { ticks_per_second }
import ./visiting {
  close_up, drag, is_in_close_up, mailbox_now, name_at, on_screen, open_mailbox, point_at, tally,
  twin_after, zoom_right_in,
}

with test_tabs

const bare_floor = Point { x: 194 * mm, y: -58 * mm }

fn shows(twin: Mailbox, at: Point, layer: Layer) -> Bool {
  twin.heap.top_at(at) == pink_level and twin.heap.exposed_at(at).top() == layer
}

// Nothing is printed on the left of its cover.
fn is_blank(twin: Mailbox, at: Point) -> Bool {
  is_on_left = twin.heap.letters[pink_level].pose.to_local(at).x < -20 * mm
  is_on_left and shows(twin, at, :cover) and not twin.heap.exposed_at(at).is_glued
}

test "the first picture has the box, the letters and the snails" {
  set_time_limit(6m)
  (tab, twin) = (open_mailbox(), twin_after(1))
  look(tab)
  expect_box(tab)
  expect_keepsake(tab, twin)
  expect_letters(tab, twin)
  expect_shells(tab, twin)
  expect_bodies(tab, twin)

  // Zooming in spreads the letters over what was the dark floor.
  tab.scroll_by(css("canvas"), 0.0, -2000.0)
  look(tab)
  zoomed = color_at(tab, bare_floor)
  expect zoomed.r > 120
}

fn expect_box(tab: BrowserTab) {
  wall = color_at(tab, Point { x: -125 * mm, y: 131 * mm })
  floor = color_at(tab, bare_floor)
  expect wall.r > wall.g + 50
  expect floor.g > floor.r + 15

  // The ivy hides most of the red wall at the closed end.
  end_wall = colors(tab, List.filled_by(20, k => Point { x: 217 * mm, y: (k - 10) * 11 * mm }))
  expect end_wall.count(color => color.g > color.r) > 10
}

// A letter's shadow reaches about 7 mm past its edge.
fn is_in_shadow(twin: Mailbox, at: Point) -> Bool {
  level = twin.heap.top_at(at) else -1
  around(at, gap: 7 * mm).any(near => (twin.heap.top_at(near) else -1) > level)
}

// The edge of a flap is printed as a dark line, which shows through the glue along it.
fn is_on_fold(twin: Mailbox, at: Point) -> Bool {
  letter = twin.heap.letters[twin.heap.top_at(at) else return false]
  (design, local) = (Design(letter.id), letter.pose.to_local(at).to_mm())
  fold = (design.size * -0.5 - design.flap_tip()).normalize_or_zero()
  design.side == :flap and fold.cross(vec2(-local.x.abs(), local.y) - design.flap_tip()).abs() < 0.7
}

fn expect_letters(tab: BrowserTab, twin: Mailbox) {
  heap = twin.heap
  paper = places(twin, at => is_blank(twin, at) and heap.ground_at(at) == :dry)
  glue = places(twin, at => {
    heap.exposed_at(at).is_glued
      and heap.exposed_at(at).top() == :cover
      and heap.ground_at(at) == :dry
      and not is_in_shadow(twin, at)
      and not is_on_fold(twin, at)
  })

  for color in colors(tab, paper) {
    expect color.r > color.g + 20 and color.r > color.b + 30 and color.b > 150
  }

  for color in colors(tab, glue) { expect color.r > 180 and color.r > color.b + 60 }

  expect_stamps(tab, twin)
}

// A stamp has a band of dark ink along its foot, and a white margin below that.
fn expect_stamps(tab: BrowserTab, twin: Mailbox) {
  var seen = 0
  for level, letter in twin.heap.letters {
    design = Design(letter.id)
    band = letter.pose.to_mailbox(Point.from_mm(design.stamp() + vec2(0, 7)))
    if design.side != :address or twin.heap.top_at(band) != level { continue }
    if not is_in_view(twin, band) { continue }
    margin = letter.pose.to_mailbox(Point.from_mm(design.stamp() + vec2(0, 11.3)))
    expect color_at(tab, band).g + 70 < color_at(tab, margin).g
    seen += 1
  }

  expect seen >= 2
}

// The snails have already uncovered the green letter's keepsake, whose sky is bright blue.
fn expect_keepsake(tab: BrowserTab, twin: Mailbox) {
  letter = twin.heap.letters[2]
  sky = color_at(
    tab,
    letter.pose.to_mailbox(Point.from_mm(Design(letter.id).keepsake + vec2(-5, -7))),
  )
  expect sky.b > sky.r + 80
}

// Whether no other snail is near enough to be drawn over this one.
fn is_alone(twin: Mailbox, at: Point) -> Bool {
  twin.snails.count(other => other.at.is_within(14 * mm, at)) == 1
}

// The snails as they're drawn after the first second. A figure trails behind its snail.
fn first_figures() -> List<Figure> {
  var twin = twin_after(0)
  var figures = List.filled_by(twin.snails.size, number => Figure(number, twin.snails[number]))
  for _ in 0..4 {
    run_ticks(edit twin, ticks_per_second / 4)
    for number, snail in twin.snails { figures[number].follow(snail, 0.25) }
  }

  figures
}

// A crawling snail's dark neck sticks out in front of its shell, against the pale paper.
fn expect_bodies(tab: BrowserTab, twin: Mailbox) {
  var necks = List<Point>()
  for number, figure in first_figures() {
    snail = twin.snails[number]
    if snail.activity is not :crawling(_, _) or not is_alone(twin, snail.at) { continue }
    neck = Point.from_mm(figure.at + direction(figure.head_angle) * (6.8 * figure.size))
    if twin.heap.exposed_at(neck).top() == :cover { necks.push(neck) }
  }

  expect necks.size >= 5
  expect colors(tab, necks).count(color => color.r < 170 and color.g < 150) * 4 > necks.size * 3
}

// Every sixth snail has a golden shell.
fn expect_shells(tab: BrowserTab, twin: Mailbox) {
  for number in [34, 40, 46] {
    shell = colors(tab, around(twin.snails[number].at))
    expect shell.count(color => color.r > color.b + 90 and color.b < 100) >= 5
  }
}

fn is_trail_on_blank(twin: Mailbox, at: Point) -> Bool {
  is_blank(twin, at) and twin.heap.ground_at(at) == :fresh_slime
}

test "before long there are trails, holes and bare lining, which move with their letter" {
  set_time_limit(6m)
  var twin = twin_after(11)
  tab = open_mailbox()
  wait(10s)
  wait_for_places(edit twin, is_trail_on_blank)
  look(tab)

  heap = twin.heap
  slime = places(twin, at => is_trail_on_blank(twin, at))
  lining = places(twin, at => shows(twin, at, :lining))
  holes = places(twin, at => {
    heap.top_at(at) is none and heap.letters.any(letter => letter.spans(at))
  })

  // Slime shimmers from green to mauve, but is never as pink as the dry paper.
  for color in colors(tab, slime) { expect color.r < color.b + 25 and color.b > 120 }
  for color in colors(tab, lining) { expect color.g > color.r + 25 }

  // The floor is darker than any paper, even where it's bare wood or slimy.
  for color in colors(tab, holes) { expect color.r < 115 and color.g < 115 and color.b < 115 }

  corner = Point { x: 110 * mm, y: -50 * mm }
  drag(tab, heap.letters[pink_level].pose.center, corner)
  look(tab)
  var moved = copy twin
  moved.drag(Grip { id: heap.letters[pink_level].id, local: origin }, corner)
  moved_lining = places(moved, at => shows(moved, at, :lining))
  for color in colors(tab, moved_lining) { expect color.g > color.r + 25 }
}

fn is_trail_on_floor(twin: Mailbox, at: Point) -> Bool {
  twin.heap.ground_at(at) == :fresh_slime
    and around(at, gap: 3 * mm).all(near => twin.heap.top_at(near) is none)
}

test "a snail that crosses the floor leaves a trail on it" {
  set_time_limit(6m)
  var twin = twin_after(1)
  tab = open_mailbox()
  wait_for_places(edit twin, is_trail_on_floor)
  look(tab)
  for color in colors(tab, places(twin, at => is_trail_on_floor(twin, at))) { expect color.b > 80 }
}

test "a click leaves a bead of water in a damp patch" {
  set_time_limit(6m)
  (tab, twin) = (open_mailbox(), twin_after(2))
  spot = places(twin, at => {
    [at, at.ahead(4, 7 * mm)].all(
      near => is_blank(twin, near) and twin.heap.ground_at(near) == :dry
    ) and twin.snails.all(snail => not snail.at.is_within(22 * mm, at))
  })[2]

  watched = [spot, spot.ahead(4, 7 * mm)]
  look(tab)
  [paper, beside] = colors(tab, watched) else panic("two places have two colors")

  point_at(tab, spot)
  tab.pointer_down()
  tab.pointer_up()
  wait(500ms)
  look(tab)
  [bead, damp] = colors(tab, watched) else panic("two places have two colors")
  expect paper.r > paper.b + 20 and bead.b > bead.r
  expect damp.r < beside.r - 12
}

fn is_chalky(color: Color) -> Bool { color.r > 200 and color.g > 200 and color.b > 185 }

test "a dry spell seals snails in, as the tally says, and Wake brings them out" {
  set_time_limit(6m)
  (tab, twin) = (open_mailbox(), twin_after(65))
  expect tab.is_disabled("Wake")
  tab.click("Hurry")
  wait(16s)
  tab.press("h")
  look(tab)
  expect tab.texts(css(".tally")) == [tally(twin)]

  // It takes a snail a few seconds to withdraw and make its chalky ring.
  var sleepers = 0, ringed = 0
  for number, snail in twin_after(60).snails {
    if not snail.moisture.is_sealed { continue }
    radius = (Figure(number, snail).size * 520).to_int_clamped()
    ring = colors(tab, List.filled_by(6, k => snail.at.ahead(F32(k), radius)))
    sleepers += 1
    if ring.count(is_chalky) >= 2 { ringed += 1 }
  }

  expect sleepers >= 5 and ringed * 3 >= sleepers * 2

  for _ in twin.snails { tab.press("w") }
  wait(2s)

  // Every sleeper gets one drop, though a few more snails seal up while those are drinking.
  var watered = copy twin
  for snail in twin.snails {
    if snail.moisture.is_sealed { watered.flick(origin, snail.at) }
  }

  run_seconds(edit watered, 2)
  expect tab.texts(css(".tally")) == [tally(watered)]
  for number, snail in twin.snails {
    if snail.moisture.is_sealed { expect not watered.snails[number].moisture.is_sealed }
  }
}

test "pointing at a snail shows its name and its water" {
  set_time_limit(6m)
  (tab, twin) = (open_mailbox(), twin_after(1))
  zillah = twin.snails[47]
  saved = (F64(zillah.saved) / 1000.0).to_fixed(1)
  point_at(tab, zillah.at)
  look(tab)
  expect tab.texts(css(".nametag h2")) == ["Zillah"]
  expect tab.texts(css(".nametag .muted"))
    == ["Water {zillah.moisture.level / 10}% · trails have saved {saved} bellyfuls"]

  top_of_gauge = color_at(tab, zillah.at.plus(Point { x: 0, y: -14 * mm }))
  expect top_of_gauge.r < 100 and top_of_gauge.b > 220
}

test "a crawling snail's food is circled in gold" {
  set_time_limit(6m)
  (tab, twin) = (open_mailbox(), twin_after(1))
  traveler = twin.snails.find_where(snail => {
    snail.activity is :crawling(food, _)
      and not snail.at.is_within(25 * mm, food)
      and twin.snails.count(other => other.at.is_within(15 * mm, snail.at)) == 1
  }) else panic("no snail is traveling alone")

  point_at(tab, twin.snails[traveler].at)
  look(tab)
  food = twin.snails[traveler].food() else panic("a crawling snail has food in mind")
  circle = color_at(tab, food.ahead(0, 4 * mm))
  expect circle.r > 200 and circle.g > 160 and circle.b < 80
}

test "a letter slips under a snail, and carries it when it's next taken hold of" {
  set_time_limit(6m)
  (tab, twin) = (open_mailbox(), twin_after(1))
  wait(500ms)
  letter = twin.heap.letters[pink_level]
  number = twin.snails.find_where(snail => {
    snail.at == snail.at.kept_inside(60 * mm)
      and snail.at.x.abs() < 125 * mm
      and not letter.spans(snail.at)
      and twin.snails.count(other => other.at.is_within(20 * mm, snail.at)) == 1
  }) else panic("no snail is alone where the letter can reach")

  // No passenger sits near the handle, to be mistaken for that snail.
  handle = places(twin, at => at.is_within(25 * mm, letter.pose.center))[2]
  there = twin.snails[number].at
  point_at(tab, handle)
  tab.pointer_down()
  point_at(tab, there.plus(Point { x: -30 * mm, y: 0 }))
  point_at(tab, there)
  tab.pointer_up()
  expect name_at(tab, there) == [names[number]]

  point_at(tab, there)
  tab.pointer_down()
  point_at(tab, handle)
  tab.pointer_up()
  expect name_at(tab, handle) == [names[number]]
}

fn is_bluer(after: Color, before: Color) -> Bool { after.b - after.r > before.b - before.r + 20 }

test "sprinkling lays a line of drops, and leaves the letter where it is" {
  set_time_limit(6m)
  (tab, twin) = (open_mailbox(), twin_after(2))
  start = Point { x: -170 * mm, y: 95 * mm }
  line = List.filled_by(4, k => start.ahead(0, (k + 1) * 11 * mm))
  look(tab)
  before = colors(tab, line)
  tab.press("2")
  drag(tab, start, start.ahead(0, 50 * mm))
  look(tab)
  for k, color in colors(tab, line) { expect is_bluer(color, before[k]) }

  // This would be dark floor if the letter had been pulled along.
  expect color_at(tab, start.ahead(0, -12 * mm)).b > 180
}

fn upright_line(middle: Point) -> List<Point> {
  List.filled_by(13, k => middle.plus(Point { x: 0, y: (k - 6) * 2 * mm }))
}

fn has_new_bead(tab: BrowserTab, line: [Point], before: [Color]) -> Bool {
  for k, color in colors(tab, line) {
    if is_bluer(color, before[k]) { return true }
  }

  false
}

test "a flick throws drops on ahead of the hand, and a drag that comes to rest doesn't" {
  set_time_limit(6m)
  (tab, twin) = (open_mailbox(), twin_after(4))
  tab.press("2")

  // The hand goes 80 mm to the right in 200 ms, so the last drop flies 60 more, and strays up
  // to 12. Slime shimmers blue too, so it's aimed at dry ground.
  aim = places(twin, at => {
    at.x > -70 * mm and upright_line(at)
      .all(near => { twin.heap.ground_at(near) == :dry and is_in_view(twin, near) })
  })[2]

  (start, landing) = (aim.ahead(0, -140 * mm), upright_line(aim))
  look(tab)
  before = colors(tab, landing)
  for is_flick in [false, true] {
    point_at(tab, start)
    tab.pointer_down()
    for step in 1..=20 {
      wait(10ms)
      point_at(tab, start.ahead(0, step * 4 * mm))
    }

    if not is_flick { wait(250ms) }
    tab.pointer_up()
    wait(500ms)
    look(tab)
    expect has_new_bead(tab, landing, before) == is_flick
  }
}

test "Post brings a blue letter, which is still there after the GPU has been lost" {
  set_time_limit(6m)
  tab = open_mailbox()
  wait(500ms)
  tab.click("Post")
  wait(3s)
  tab.lose_gpu(missing_for: 1s)
  wait(2500ms)
  look(tab)

  var twin = twin_after(1)
  twin.send_for_post()
  run_ticks(edit twin, 220)
  paper = places(twin, at => {
    local = twin.heap.letters[7].pose.to_local(at)
    local.is_within(12 * mm, Point { x: 0, y: 35 * mm }) and twin.heap.exposed_at(at).layers == 4
  })

  // A full sunbeam warms the blue, and leaves just 10 more green than red.
  for color in colors(tab, paper) {
    expect color.b > color.r + 5 and color.g >= color.r + 10 and color.r > 150
  }
}

// Pointing at such a snail may name the one that's drawn over it.
fn is_under_another(twin: Mailbox, number: Int) -> Bool {
  twin.snails[number + 1..].any(later => later.at.is_within(7 * mm, twin.snails[number].at))
}

// Two fingers, this many pixels to either side of a place in the window.
fn move_fingers(tab: BrowserTab, x: F64, y: F64, spread: F64) {
  tab.finger_move(css("canvas"), x - spread, y, finger: 1)
  tab.finger_move(css("canvas"), x + spread, y, finger: 2)
}

test "a pinch zooms about the fingers and follows them, and doesn't drag the letter under them" {
  set_time_limit(6m)
  (tab, twin) = (open_mailbox(has_touch: true), twin_after(1))
  wait(500ms)
  middle = twin.heap.letters[pink_level].pose.center
  (x, y) = on_screen(middle)
  tab.finger_down(css("canvas"), x - 40.0, y, finger: 1)
  tab.finger_down(css("canvas"), x + 40.0, y, finger: 2)
  move_fingers(tab, x, y, 60.0)
  move_fingers(tab, x + 20.0, y - 30.0, 80.0)
  tab.finger_up(finger: 1)
  tab.finger_up(finger: 2)

  // Each snail should be twice as far from the fingers, which have moved 20 right and 30 up.
  var seen = 0
  for number, snail in twin.snails {
    if is_under_another(twin, number) or not snail.at.is_within(65 * mm, middle) { continue }
    (was_x, was_y) = on_screen(snail.at)
    tab.point_at(css("canvas"), x + 20.0 + (was_x - x) * 2.0, y - 30.0 + (was_y - y) * 2.0)
    expect tab.texts(css(".nametag h2")) == [names[number]]
    seen += 1
  }

  expect seen >= 5
}

// Checks by the snails' names that the view is zoomed right in on the window's middle, and that the
// picture has then been moved by this many pixels.
fn expect_close_view(tab: BrowserTab, twin: Mailbox, across: F64, down: F64) {
  var seen = 0
  for number, snail in twin.snails {
    (was_x, was_y) = close_up(snail.at)
    (x, y) = (was_x + across, was_y + down)
    if is_under_another(twin, number) or not (0.0 < x < 714.0 and 0.0 < y < 390.0) { continue }
    tab.point_at(css("canvas"), x, y)
    expect tab.texts(css(".nametag h2")) == [names[number]]
    seen += 1
  }

  expect seen >= 2
}

// The end of one of the snail's routes that's on this ground, and whose dot no later one overlaps.
fn dot_on(twin: Mailbox, snail: Snail, ground: Ground) -> Point? {
  :crawling(food, _) = snail.activity else return none
  if snail.at.is_within(20 * mm, food) { return none }
  ends = route.sense(twin.heap, snail.at, snail.heading)
    .filter(way => way.leads_nearer(snail.at, food))
    .map(way => way.end())

  for k, end in ends {
    is_clear = not ends[k + 1..].any(later => later.is_within(120, end))
    if is_clear and is_in_close_up(end) and twin.heap.ground_at(end) == ground { return end }
  }

  none
}

// A snail that can be pointed at now, and that will have both kinds of dot after a look.
fn snail_at_trailside(twin: Mailbox) -> (Point, Point, Point)? {
  var seen = copy twin
  run_ticks(edit seen, ticks_per_second / 2)
  for number, snail in seen.snails {
    if is_under_another(twin, number) { continue }
    on_trail = dot_on(seen, snail, :fresh_slime) else continue
    on_dry = dot_on(seen, snail, :dry) else continue
    return (twin.snails[number].at, on_trail, on_dry)
  }

  none
}

test "a watched snail's dots are blue on a fresh trail, and orange on dry paper" {
  set_time_limit(6m)
  var twin = twin_after(1)
  tab = open_mailbox()
  wait(500ms)
  while snail_at_trailside(twin) is none {
    run_seconds(edit twin, 1)
    wait(1s)
  }

  (snail, on_trail, on_dry) = snail_at_trailside(twin) else panic("one has just been found")
  point_at(tab, snail)
  zoom_right_in(tab)
  look(tab)
  (blue, orange) = (color_close_up(tab, on_trail), color_close_up(tab, on_dry))
  expect blue.r < 90 and blue.g > 200 and blue.b > 230
  expect orange.r > 230 and 100 < orange.g < 150 and orange.b < 90
}

// A page's lines are ruled at a pitch of 1 / 8.5 of its height, and small letters stand about 4 mm
// above their line. The message takes up the four lines after the greeting.
fn is_in_message(twin: Mailbox, at: Point) -> Bool {
  letter = twin.heap.letters[pink_level]
  local = letter.pose.to_local(at).to_mm()
  is_in_close_up(at)
    and distance_to_stamp(local, Design(letter.id).keepsake) > 3
    and local.x.abs() < 45
    and [1, 2, 3, 4].any(line => 0 < (F32(line) - 2.7) * letter.size().y / 8.5 - local.y < 4)
}

test "where a letter has been eaten down to its page, there's dark ink on cream paper" {
  set_time_limit(6m)
  (tab, twin) = (open_mailbox(), twin_after(1))
  zoom_right_in(tab)
  look(tab)
  message = all_places(twin, at => shows(twin, at, :page)).filter(at => is_in_message(twin, at))

  // A stroke of the pen is thinner than a millimeter.
  seen =
    message.flat_map(at => [-33, 0, 33].map(x => color_close_up(tab, at.plus(Point { x, y: 0 }))))
  expect seen.count(color => max(color.r, max(color.g, color.b)) < 100) >= 3
  expect seen.count(color => color.b > 170 and color.r > color.b) * 2 > seen.size
}

type RightButton {}

RightButton is Mouse {
  fn button(self, _reported: Int) -> Int { 2 }
  fn buttons_down(self, reported: Int) -> Int { reported }
}

// Dry paper on the top letter, with room to drag from it in the close view.
fn bare_spot(twin: Mailbox) -> Point {
  places(twin, at => {
    shows(twin, at, :cover)
      and twin.heap.ground_at(at) == :dry
      and is_in_close_up(at.ahead(0, 15 * mm))
      and is_in_close_up(at)
      and not twin.heap.exposed_at(at).is_glued
  })[2]
}

test "a drag with the right button moves the view, and nothing else" with Mouse = RightButton {} {
  set_time_limit(6m)
  (tab, twin, later) = (open_mailbox(), twin_after(1), twin_after(2))
  spot = bare_spot(later)
  zoom_right_in(tab)
  look(tab)
  paper = color_close_up(tab, spot)

  // In the close view, these 63 pixels are 12 mm.
  (x, y) = close_up(spot)
  tab.point_at(css("canvas"), x, y)
  tab.pointer_down()
  tab.point_at(css("canvas"), x + 63.0, y)
  tab.pointer_up()
  expect_close_view(tab, twin, 63.0, 0.0)
  look(tab)
  expect not is_bluer(color_close_up(tab, spot.ahead(0, 12 * mm)), paper)

  // Once the whole box is in view again, the letter's lining is found where it was.
  tab.press("0")
  look(tab)
  lining = places(later, at => shows(later, at, :lining))
  for color in colors(tab, lining) { expect color.g > color.r + 25 }
}

// This is the browser's own right button.
test "a right click drops no water" {
  set_time_limit(6m)
  (tab, spot) = (open_mailbox(), bare_spot(twin_after(2)))
  look(tab)
  paper = color_at(tab, spot)
  point_at(tab, spot)
  tab.right_click(css("canvas"))
  wait(500ms)
  look(tab)
  expect not is_bluer(color_at(tab, spot), paper)
}

type UnheardRelease { is_let_go: Bool = false }

UnheardRelease is Mouse {
  fn button(self, reported: Int) -> Int { reported }
  fn buttons_down(self, reported: Int) -> Int {
    if @is_let_go { 0 } else { reported }
  }
}

type Ending = hidden | bare_move

// The pointer is at this place in the window, and is left there.
fn end_press(tab: BrowserTab, ending: Ending, at: (F64, F64)) {
  match ending {
    :hidden => {
      tab.hide()
      tab.show()
    }
    :bare_move => tab.point_at(css("canvas"), at.0 - 30.0, at.1)
  }

  tab.point_at(css("canvas"), at.0, at.1)
}

// Presses at the path's start, and goes along it as fast as a flick. The twin is then let go of.
fn press_along(tab: BrowserTab, edit twin: Mailbox, tool: session.Tool, path: [Point]) {
  grip = grip_at(twin.heap, path[0]) else panic("there's no letter here")
  var last_drop = path[0]
  tab.press("{Int(tool) + 1}")
  point_at(tab, path[0])
  tab.pointer_down()
  for to in path[1..] {
    wait(50ms)
    run_ticks(edit twin, 3)
    point_at(tab, to)
    if tool == :shift { twin.drag(grip, to) }
    if tool == :sprinkle { last_drop = sprinkle(edit twin, last_drop, to) }
  }

  twin.let_go()
}

test "with any tool, a press that's over does nothing more, and is no tap or flick"
    with Mouse = UnheardRelease {} {
  set_time_limit(15m)
  ending = each(Ending.all)
  var twin = come_back(with_yellow_lace())
  tab = open_mailbox(saved: text_of(twin))
  wait(500ms)
  run_seconds(edit twin, 1)

  // Keep goes first, while the yellow letter is where it can be tapped.
  sweep = List.filled_by(3, k => on_yellow.plus(Point { x: k * -40 * mm, y: 0 }))
  still: List<Point> = [on_yellow]
  for tool in [session.Tool.keep, :sprinkle, :shift] {
    for (path, wanders) in [
      (still, false),
      (still, true),
      (sweep, false),
      (sweep.reversed(), true),
    ] {
      press_along(tab, edit twin, tool, path)
      Mouse.is_let_go = ending != :hidden
      end_press(tab, ending, on_screen(path[path.size - 1]))
      Mouse.is_let_go = false
      if wanders { point_at(tab, origin) }
      tab.pointer_up()
      expect text_of(mailbox_now(tab)) == text_of(twin)
    }
  }

  // A stray drop would set the snails on another course.
  wait(3s)
  run_seconds(edit twin, 3)
  expect text_of(mailbox_now(tab)) == text_of(twin)
}

test "a press that's over no longer moves the view" with Mouse = UnheardRelease {} {
  set_time_limit(10m)
  (tab, twin) = (open_mailbox(), twin_after(1))
  wait(500ms)
  zoom_right_in(tab)
  tab.press("3")
  for earlier, ending in Ending.all {
    tab.point_at(css("canvas"), 300.0, 200.0)
    tab.pointer_down()
    tab.point_at(css("canvas"), 321.0, 200.0)
    Mouse.is_let_go = ending != :hidden
    end_press(tab, ending, (321.0, 200.0))
    Mouse.is_let_go = false
    tab.point_at(css("canvas"), 500.0, 300.0)
    tab.pointer_up()
    expect_close_view(tab, twin, F64(earlier + 1) * 21.0, 0.0)
  }
}

test "a press that's over neither moves the album's lace nor turns its page"
    with Mouse = UnheardRelease {} {
  set_time_limit(10m)
  tab = open_mailbox(saved: text_of(with_twelve_letters()))
  tab.resize(1280, 800)
  tab.press("a")
  (frame, lace) = (css(".zoomable-frame"), css(".lace"))
  for is_zoomed in [false, true] {
    if is_zoomed { tab.click("Zoom in") }
    for ending in Ending.all {
      wait(1s)
      before = tab.bounding_box(lace).x
      tab.point_at(frame, 500.0, 100.0)
      tab.pointer_down()
      tab.point_at(frame, 400.0, 100.0)
      if ending == :hidden {
        tab.hide()
        tab.show()
      }

      Mouse.is_let_go = ending != :hidden
      tab.point_at(frame, 50.0, 100.0)
      Mouse.is_let_go = false
      tab.pointer_up()
      wait(1s)
      expect tab.texts(css(".leaves span")) == ["1 of 2"]
      expect (before - tab.bounding_box(lace).x).round() == if is_zoomed { 100.0 } else { 0.0 }
    }
  }
}

test "the arrow keys move the view once the help has been read" {
  set_time_limit(6m)
  (tab, twin) = (open_mailbox(), twin_after(1))
  wait(500ms)
  zoom_right_in(tab)
  tab.click("Help")
  tab.click("Back to the snails")
  expect_close_view(tab, twin, 0.0, 0.0)
  tab.press("left")
  expect_close_view(tab, twin, 71.4, 0.0)
}

// Each key moves the picture by a tenth of the window, and the last brings it back.
const arrow_tour = [
  ("left", 71.4, 0.0), ("up", 71.4, 43.8), ("right", 0.0, 43.8), ("down", 0.0, 0.0),
]

test "every arrow key moves the view, whichever control has the focus" {
  set_time_limit(6m)
  (tab, twin) = (open_mailbox(), twin_after(1))
  wait(500ms)
  zoom_right_in(tab)
  for _ in 0..tab.count(css("button:enabled")) {
    tab.press("tab")
    expect tab.count(css("button:focus")) == 1
    for (key, across, down) in arrow_tour {
      tab.press(key)
      expect_close_view(tab, twin, across, down)
    }
  }
}

test "the help opens and closes, and the hint follows the tool" {
  set_time_limit(6m)
  tab = open_mailbox()
  expect tab.is_visible("Tap for a raindrop. Drag a letter to shift it.")
  tab.click("Sprinkle")
  expect tab.is_visible("Drag to lay a wet path. Flick to throw drops.")
  tab.press("?")
  expect tab.is_visible("Somebody left the mailbox open")
  for word in ["Choose Keep", "Your album", "Put back", "never takes", "Start over"] {
    expect tab.has_text(css("dialog"), word)
  }

  tab.click("Back to the snails")
  expect not tab.is_visible("Somebody left the mailbox open")
}

test "a browser with no GPU is told so" {
  expect open_tab("/").is_visible("This page needs a browser that has WebGPU.")
}
