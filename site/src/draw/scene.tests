import shading { direction, vec2 }
import test_tabs { BrowserTab, css, wait }
import ../looking {
  all_places, around, bare_floor, color_at, color_close_up, colors, is_blank, is_in_view, look,
  places, shows, wait_for_places,
}
import ../rules/design { Design, distance_to_stamp }
import ../rules/geometry { Point, mm, origin }
import ../rules/grip { Grip }
import ../rules/helpers { run_ticks }
import ../rules/samples { pink_level }
import ../visiting { drag, is_in_close_up, open_mailbox, twin_after, zoom_right_in }

with test_tabs

test "the first picture has the box, the letters and the snails" {
  set_time_limit(6m)
  (tab, twin) = (open_mailbox(), twin_after(1))
  look(tab)
  expect_box(tab)
  expect_keepsake(tab, twin)
  expect_letters(tab, twin)
  expect_shells(tab, twin)
  expect_bodies(tab, twin)

  // Zooming in spreads the letters over what was the dark floor.
  tab.scroll_by(css("canvas"), 0.0, -2000.0)
  look(tab)
  zoomed = color_at(tab, bare_floor)
  expect zoomed.r > 120
}

fn expect_box(tab: BrowserTab) {
  wall = color_at(tab, Point { x: -125 * mm, y: 131 * mm })
  floor = color_at(tab, bare_floor)
  expect wall.r > wall.g + 50
  expect floor.g > floor.r + 15

  // The ivy hides most of the red wall at the closed end.
  end_wall = colors(tab, List.filled_by(20, k => Point { x: 217 * mm, y: (k - 10) * 11 * mm }))
  expect end_wall.count(color => color.g > color.r) > 10
}

// A letter's shadow reaches about 7 mm past its edge.
fn is_in_shadow(twin: Mailbox, at: Point) -> Bool {
  level = twin.heap.top_at(at) else -1
  around(at, gap: 7 * mm).any(near => (twin.heap.top_at(near) else -1) > level)
}

// The edge of a flap is printed as a dark line, which shows through the glue along it.
fn is_on_fold(twin: Mailbox, at: Point) -> Bool {
  letter = twin.heap.letters[twin.heap.top_at(at) else return false]
  (design, local) = (Design(letter.id), letter.pose.to_local(at).to_mm())
  fold = (design.size * -0.5 - design.flap_tip()).normalize_or_zero()
  design.side == :flap and fold.cross(vec2(-local.x.abs(), local.y) - design.flap_tip()).abs() < 0.7
}

fn expect_letters(tab: BrowserTab, twin: Mailbox) {
  heap = twin.heap
  paper = places(twin, at => is_blank(twin, at) and heap.ground_at(at) == :dry)
  glue = places(twin, at => {
    heap.exposed_at(at).is_glued
      and heap.exposed_at(at).top() == :cover
      and heap.ground_at(at) == :dry
      and not is_in_shadow(twin, at)
      and not is_on_fold(twin, at)
  })

  for color in colors(tab, paper) {
    expect color.r > color.g + 20 and color.r > color.b + 30 and color.b > 150
  }

  for color in colors(tab, glue) { expect color.r > 180 and color.r > color.b + 60 }

  expect_stamps(tab, twin)
}

// A stamp has a band of dark ink along its foot, and a white margin below that.
fn expect_stamps(tab: BrowserTab, twin: Mailbox) {
  var seen = 0
  for level, letter in twin.heap.letters {
    design = Design(letter.id)
    band = letter.pose.to_mailbox(Point.from_mm(design.stamp() + vec2(0, 7)))
    if design.side != :address or twin.heap.top_at(band) != level { continue }
    if not is_in_view(twin, band) { continue }
    margin = letter.pose.to_mailbox(Point.from_mm(design.stamp() + vec2(0, 11.3)))
    expect color_at(tab, band).g + 70 < color_at(tab, margin).g
    seen += 1
  }

  expect seen >= 2
}

// The snails have already uncovered the green letter's keepsake, whose sky is bright blue.
fn expect_keepsake(tab: BrowserTab, twin: Mailbox) {
  letter = twin.heap.letters[2]
  sky = color_at(
    tab,
    letter.pose.to_mailbox(Point.from_mm(Design(letter.id).keepsake + vec2(-5, -7))),
  )
  expect sky.b > sky.r + 80
}

// Whether no other snail is near enough to be drawn over this one.
fn is_alone(twin: Mailbox, at: Point) -> Bool {
  twin.snails.count(other => other.at.is_within(14 * mm, at)) == 1
}

// The snails as they're drawn after the first second. A figure trails behind its snail.
fn first_figures() -> List<Figure> {
  var twin = twin_after(0)
  var figures = List.filled_by(twin.snails.size, number => Figure(number, twin.snails[number]))
  for _ in 0..4 {
    run_ticks(edit twin, ticks_per_second / 4)
    for number, snail in twin.snails { figures[number].follow(snail, 0.25) }
  }

  figures
}

// A crawling snail's dark neck sticks out in front of its shell, against the pale paper.
fn expect_bodies(tab: BrowserTab, twin: Mailbox) {
  var necks = List<Point>()
  for number, figure in first_figures() {
    snail = twin.snails[number]
    if snail.activity is not :crawling(_, _) or not is_alone(twin, snail.at) { continue }
    neck = Point.from_mm(figure.at + direction(figure.head_angle) * (6.8 * figure.size))
    if twin.heap.exposed_at(neck).top() == :cover { necks.push(neck) }
  }

  expect necks.size >= 5
  expect colors(tab, necks).count(color => color.r < 170 and color.g < 150) * 4 > necks.size * 3
}

// Every sixth snail has a golden shell.
fn expect_shells(tab: BrowserTab, twin: Mailbox) {
  for number in [34, 40, 46] {
    shell = colors(tab, around(twin.snails[number].at))
    expect shell.count(color => color.r > color.b + 90 and color.b < 100) >= 5
  }
}

fn is_trail_on_blank(twin: Mailbox, at: Point) -> Bool {
  is_blank(twin, at) and twin.heap.ground_at(at) == :fresh_slime
}

test "before long there are trails, holes and bare lining, which move with their letter" {
  set_time_limit(6m)
  var twin = twin_after(11)
  tab = open_mailbox()
  wait(10s)
  wait_for_places(edit twin, is_trail_on_blank)
  look(tab)

  heap = twin.heap
  slime = places(twin, at => is_trail_on_blank(twin, at))
  lining = places(twin, at => shows(twin, at, :lining))
  holes = places(twin, at => {
    heap.top_at(at) is none and heap.letters.any(letter => letter.spans(at))
  })

  // Slime shimmers from green to mauve, but is never as pink as the dry paper.
  for color in colors(tab, slime) { expect color.r < color.b + 25 and color.b > 120 }
  for color in colors(tab, lining) { expect color.g > color.r + 25 }

  // The floor is darker than any paper, even where it's bare wood or slimy.
  for color in colors(tab, holes) { expect color.r < 115 and color.g < 115 and color.b < 115 }

  corner = Point { x: 110 * mm, y: -50 * mm }
  drag(tab, heap.letters[pink_level].pose.center, corner)
  look(tab)
  var moved = copy twin
  moved.drag(Grip { id: heap.letters[pink_level].id, local: origin }, corner)
  moved_lining = places(moved, at => shows(moved, at, :lining))
  for color in colors(tab, moved_lining) { expect color.g > color.r + 25 }
}

fn is_trail_on_floor(twin: Mailbox, at: Point) -> Bool {
  twin.heap.ground_at(at) == :fresh_slime
    and around(at, gap: 3 * mm).all(near => twin.heap.top_at(near) is none)
}

test "a snail that crosses the floor leaves a trail on it" {
  set_time_limit(6m)
  var twin = twin_after(1)
  tab = open_mailbox()
  wait_for_places(edit twin, is_trail_on_floor)
  look(tab)
  for color in colors(tab, places(twin, at => is_trail_on_floor(twin, at))) { expect color.b > 80 }
}

// A page's lines are ruled at a pitch of 1 / 8.5 of its height, and small letters stand about 4 mm
// above their line. The message takes up the four lines after the greeting.
fn is_in_message(twin: Mailbox, at: Point) -> Bool {
  letter = twin.heap.letters[pink_level]
  local = letter.pose.to_local(at).to_mm()
  is_in_close_up(at)
    and distance_to_stamp(local, Design(letter.id).keepsake) > 3
    and local.x.abs() < 45
    and [1, 2, 3, 4].any(line => 0 < (F32(line) - 2.7) * letter.size().y / 8.5 - local.y < 4)
}

test "where a letter has been eaten down to its page, there's dark ink on cream paper" {
  set_time_limit(6m)
  (tab, twin) = (open_mailbox(), twin_after(1))
  zoom_right_in(tab)
  look(tab)
  message = all_places(twin, at => shows(twin, at, :page)).filter(at => is_in_message(twin, at))

  // A stroke of the pen is thinner than a millimeter.
  seen =
    message.flat_map(at => [-33, 0, 33].map(x => color_close_up(tab, at.plus(Point { x, y: 0 }))))
  expect seen.count(color => max(color.r, max(color.g, color.b)) < 100) >= 3
  expect seen.count(color => color.b > 170 and color.r > color.b) * 2 > seen.size
}
