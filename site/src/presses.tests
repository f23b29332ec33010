import test_tabs { BrowserTab, css, wait }
import ./looking {
  Color, bare_floor, bare_spot, color_at, colors, is_blank, is_bluer, is_in_view, look, places,
}
import ./nametag { names }
import ./rules/design { Design }
import ./rules/geometry { origin }
import ./rules/helpers { after_seconds, come_back, run_seconds, run_ticks, text_of }
import ./rules/mailbox { Mailbox }
import ./rules/samples {
  on_yellow, pink_id, pink_level, with_twelve_letters, with_yellow_lace, yellow_id, yellow_level,
}
import ./rules/snail { Snail }
import ./rules/sprinkler { sprinkle }
import ./visiting {
  drag, expect_close_view, mailbox_now, name_at, news, on_screen, open_mailbox, point_at, stored,
  twin_after, zoom_right_in,
}

with test_tabs

test "a click leaves a bead of water in a damp patch" {
  set_time_limit(6m)
  (tab, twin) = (open_mailbox(), twin_after(2))
  spot = places(twin, at => {
    [at, at.ahead(4, 7 * mm)].all(
      near => is_blank(twin, near) and twin.heap.ground_at(near) == :dry
    ) and twin.snails.all(snail => not snail.at.is_within(22 * mm, at))
  })[2]

  watched = [spot, spot.ahead(4, 7 * mm)]
  look(tab)
  [paper, beside] = colors(tab, watched) else panic("two places have two colors")

  point_at(tab, spot)
  tab.pointer_down()
  tab.pointer_up()
  wait(500ms)
  look(tab)
  [bead, damp] = colors(tab, watched) else panic("two places have two colors")
  expect paper.r > paper.b + 20 and bead.b > bead.r
  expect damp.r < beside.r - 12
}

// This is the browser's own right button.
test "a right click drops no water" {
  set_time_limit(6m)
  (tab, spot) = (open_mailbox(), bare_spot(twin_after(2)))
  look(tab)
  paper = color_at(tab, spot)
  point_at(tab, spot)
  tab.right_click(css("canvas"))
  wait(500ms)
  look(tab)
  expect not is_bluer(color_at(tab, spot), paper)
}

test "a letter slips under a snail, and carries it when it's next taken hold of" {
  set_time_limit(6m)
  (tab, twin) = (open_mailbox(), twin_after(1))
  wait(500ms)
  letter = twin.heap.letters[pink_level]
  number = twin.snails.find_where(snail => {
    snail.at == snail.at.kept_inside(60 * mm)
      and snail.at.x.abs() < 125 * mm
      and not letter.spans(snail.at)
      and twin.snails.count(other => other.at.is_within(20 * mm, snail.at)) == 1
  }) else panic("no snail is alone where the letter can reach")

  // No passenger sits near the handle, to be mistaken for that snail.
  handle = places(twin, at => at.is_within(25 * mm, letter.pose.center))[2]
  there = twin.snails[number].at
  point_at(tab, handle)
  tab.pointer_down()
  point_at(tab, there.plus(Point { x: -30 * mm, y: 0 }))
  point_at(tab, there)
  tab.pointer_up()
  expect name_at(tab, there) == [names[number]]

  point_at(tab, there)
  tab.pointer_down()
  point_at(tab, handle)
  tab.pointer_up()
  expect name_at(tab, handle) == [names[number]]
}

// Whether it's awake and by itself, and has dry plain paper in mind.
fn is_easily_tempted(twin: Mailbox, snail: Snail) -> Bool {
  food = snail.food() else return false
  not snail.moisture.is_sealed
    and not twin.heap.exposed_at(food).is_glued
    and not twin.heap.is_damp(food)
    and twin.snails.count(other => other.at.is_within(8 * mm, snail.at)) == 1
}

test "letting go of a letter sends a snail to its glue, with no further touch" {
  set_time_limit(6m)
  var twin = twin_after(1)
  tab = open_mailbox()
  wait(500ms)

  // The pink letter is held by the glue below its stamp, and that's brought 20 mm from the snail.
  pink = copy twin.heap.letters[pink_level]
  glue = pink.pose.to_mailbox(Point.from_mm(Design(pink.id).stamp() + vec2(0, 14.5)))
  number = twin.snails.find_where(snail => {
    is_easily_tempted(twin, snail)
      and not pink.spans(snail.at)
      and snail.at.x > 0
      and snail.at.y.abs() < 60 * mm
  }) else panic("no snail is alone on plain paper")

  there = twin.snails[number].at.plus(Point { x: -20 * mm, y: 0 })
  point_at(tab, twin.snails[number].at)
  point_at(tab, glue)
  tab.pointer_down()
  point_at(tab, there)
  tab.pointer_up()
  look(tab)

  twin.drag(Grip { id: pink.id, local: pink.pose.to_local(glue) }, there)
  twin.let_go()
  run_ticks(edit twin, 30)
  food = twin.snails[number].food() else panic("the snail has no food in mind")
  expect twin.heap.top_at(food) == pink_level and twin.heap.exposed_at(food).tastes_of_glue()
  circle = color_at(tab, food.ahead(0, 4 * mm))
  expect circle.r > 200 and circle.g > 160 and circle.b < 80
}

test "sprinkling lays a line of drops, and leaves the letter where it is" {
  set_time_limit(6m)
  (tab, twin) = (open_mailbox(), twin_after(2))
  start = Point { x: -170 * mm, y: 95 * mm }
  line = List.filled_by(4, k => start.ahead(0, (k + 1) * 11 * mm))
  look(tab)
  before = colors(tab, line)
  tab.press("2")
  drag(tab, start, start.ahead(0, 50 * mm))
  look(tab)
  for k, color in colors(tab, line) { expect is_bluer(color, before[k]) }

  // This would be dark floor if the letter had been pulled along.
  expect color_at(tab, start.ahead(0, -12 * mm)).b > 180
}

test "with Shift, a drag from the bare floor lays drops across a letter, and doesn't move it" {
  set_time_limit(6m)
  var twin = twin_after(1)
  tab = open_mailbox()
  look(tab)
  line = List.filled_by(4, k => bare_floor.ahead(0, (k + 4) * -11 * mm))
  expect grip_at(twin.heap, bare_floor) is none
  expect line.all(at => twin.heap.top_at(at) is not none)
  (before, poses) = (colors(tab, line), twin.heap.letters.map(letter => letter.pose))

  end = bare_floor.ahead(0, -80 * mm)
  drag(tab, bare_floor, end)
  look(tab)
  for k, color in colors(tab, line) { expect is_bluer(color, before[k]) }

  after = mailbox_now(tab)
  expect after.heap.letters.map(letter => letter.pose) == poses
  expect after.save().last_dragged is none
  _ = sprinkle(edit twin, bare_floor, end)
  expect text_of(after) == text_of(after_seconds(twin, 1))
}

test "choosing Sprinkle in the middle of a drag doesn't let go of the letter" {
  set_time_limit(6m)
  tab = open_mailbox()
  start = twin_after(0).heap.letters[pink_level].pose.center
  point_at(tab, start)
  tab.pointer_down()
  point_at(tab, start.ahead(0, 20 * mm))
  tab.press("2")
  expect tab.attribute("Sprinkle", "aria-pressed") == "true"
  point_at(tab, start.ahead(0, 40 * mm))
  tab.pointer_up()
  expect mailbox_now(tab).heap.letters[pink_level].pose.center == start.ahead(0, 40 * mm)
}

fn upright_line(middle: Point) -> List<Point> {
  List.filled_by(13, k => middle.plus(Point { x: 0, y: (k - 6) * 2 * mm }))
}

fn has_new_bead(tab: BrowserTab, line: [Point], before: [Color]) -> Bool {
  for k, color in colors(tab, line) {
    if is_bluer(color, before[k]) { return true }
  }

  false
}

test "a flick throws drops on ahead of the hand, and a drag that comes to rest doesn't" {
  set_time_limit(6m)
  (tab, twin) = (open_mailbox(), twin_after(4))
  tab.press("2")

  // The hand goes 80 mm to the right in 200 ms, so the last drop flies 60 more, and strays up
  // to 12. Slime shimmers blue too, so it's aimed at dry ground.
  aim = places(twin, at => {
    at.x > -70 * mm and upright_line(at)
      .all(near => { twin.heap.ground_at(near) == :dry and is_in_view(twin, near) })
  })[2]

  (start, landing) = (aim.ahead(0, -140 * mm), upright_line(aim))
  look(tab)
  before = colors(tab, landing)
  for is_flick in [false, true] {
    point_at(tab, start)
    tab.pointer_down()
    for step in 1..=20 {
      wait(10ms)
      point_at(tab, start.ahead(0, step * 4 * mm))
    }

    if not is_flick { wait(250ms) }
    tab.pointer_up()
    wait(500ms)
    look(tab)
    expect has_new_bead(tab, landing, before) == is_flick
  }
}

// ## Presses that are cut short

test "choosing Keep in the middle of a drag lets go of the letter" {
  set_time_limit(6m)
  tab = open_mailbox()
  point_at(tab, origin)
  tab.pointer_down()
  point_at(tab, origin.ahead(0, 20 * mm))

  // Hiding the tab to make it save would end the drag too.
  wait(5s)
  moved = stored(tab).heap.letters[pink_level].pose
  expect moved.center.x > 0
  tab.press("3")
  point_at(tab, origin.ahead(0, 60 * mm))
  tab.pointer_up()
  expect mailbox_now(tab).heap.letters[pink_level].pose == moved and news(tab).is_empty()
}

test "opening the album lets go of a letter, and the press that held it does nothing more" {
  set_time_limit(6m)
  var twin = twin_after(1)
  tab = open_mailbox()
  wait(500ms)
  (from, to) = (twin.heap.letters[pink_level].pose.center, origin.ahead(0, 40 * mm))
  point_at(tab, from)
  tab.pointer_down()
  point_at(tab, to)
  tab.press("a")
  tab.press("escape")
  point_at(tab, from)
  tab.pointer_up()
  wait(2s)

  twin.drag(Grip { id: pink_id, local: origin }, to)
  twin.let_go()
  run_seconds(edit twin, 2)
  expect text_of(mailbox_now(tab)) == text_of(twin)
}

test "a letter stays where it was left when the page is hidden in the middle of a drag" {
  set_time_limit(6m)
  tab = open_mailbox()
  point_at(tab, on_yellow)
  tab.pointer_down()
  point_at(tab, on_yellow.ahead(0, -20 * mm))
  tab.hide()
  left = stored(tab)
  expect left.save().last_dragged == yellow_id
  tab.show()
  point_at(tab, origin)
  expect mailbox_now(tab).heap.letters[yellow_level].pose == left.heap.letters[yellow_level].pose
}

test "a finger's drag is ended by hiding the page, but not by a mouse with no button down" {
  set_time_limit(6m)
  tab = open_mailbox(has_touch: true)
  (x, y) = on_screen(on_yellow)
  tab.finger_down(css("canvas"), x, y)
  point_at(tab, origin)
  tab.finger_move(css("canvas"), x - 60.0, y)
  left = mailbox_now(tab)
  expect left.save().last_dragged == yellow_id
  tab.finger_move(css("canvas"), x - 120.0, y)
  expect mailbox_now(tab).heap.letters[yellow_level].pose == left.heap.letters[yellow_level].pose
}

type UnheardRelease { is_let_go: Bool = false }

UnheardRelease is Mouse {
  fn button(self, reported: Int) -> Int { reported }
  fn buttons_down(self, reported: Int) -> Int {
    if @is_let_go { 0 } else { reported }
  }
}

type Ending = hidden | bare_move

// The pointer is at this place in the window, and is left there.
fn end_press(tab: BrowserTab, ending: Ending, at: (F64, F64)) {
  match ending {
    :hidden => {
      tab.hide()
      tab.show()
    }
    :bare_move => tab.point_at(css("canvas"), at.0 - 30.0, at.1)
  }

  tab.point_at(css("canvas"), at.0, at.1)
}

// Presses at the path's start, and goes along it as fast as a flick. The twin is then let go of.
fn press_along(tab: BrowserTab, edit twin: Mailbox, tool: Tool, path: [Point]) {
  grip = grip_at(twin.heap, path[0]) else panic("there's no letter here")
  var last_drop = path[0]
  tab.press("{Int(tool) + 1}")
  point_at(tab, path[0])
  tab.pointer_down()
  for to in path[1..] {
    wait(50ms)
    run_ticks(edit twin, 3)
    point_at(tab, to)
    if tool == :shift { twin.drag(grip, to) }
    if tool == :sprinkle { last_drop = sprinkle(edit twin, last_drop, to) }
  }

  twin.let_go()
}

test "with any tool, a press that's over does nothing more, and is no tap or flick"
    with Mouse = UnheardRelease {} {
  set_time_limit(15m)
  ending = each(Ending.all)
  var twin = come_back(with_yellow_lace())
  tab = open_mailbox(saved: text_of(twin))
  wait(500ms)
  run_seconds(edit twin, 1)

  // Keep goes first, while the yellow letter is where it can be tapped.
  sweep = List.filled_by(3, k => on_yellow.plus(Point { x: k * -40 * mm, y: 0 }))
  still: List<Point> = [on_yellow]
  for tool in [Tool.keep, :sprinkle, :shift] {
    for (path, wanders) in [
      (still, false),
      (still, true),
      (sweep, false),
      (sweep.reversed(), true),
    ] {
      press_along(tab, edit twin, tool, path)
      Mouse.is_let_go = ending != :hidden
      end_press(tab, ending, on_screen(path[path.size - 1]))
      Mouse.is_let_go = false
      if wanders { point_at(tab, origin) }
      tab.pointer_up()
      expect text_of(mailbox_now(tab)) == text_of(twin)
    }
  }

  // A stray drop would set the snails on another course.
  wait(3s)
  run_seconds(edit twin, 3)
  expect text_of(mailbox_now(tab)) == text_of(twin)
}

test "a press that's over no longer moves the view" with Mouse = UnheardRelease {} {
  set_time_limit(10m)
  (tab, twin) = (open_mailbox(), twin_after(1))
  wait(500ms)
  zoom_right_in(tab)
  tab.press("3")
  for earlier, ending in Ending.all {
    tab.point_at(css("canvas"), 300.0, 200.0)
    tab.pointer_down()
    tab.point_at(css("canvas"), 321.0, 200.0)
    Mouse.is_let_go = ending != :hidden
    end_press(tab, ending, (321.0, 200.0))
    Mouse.is_let_go = false
    tab.point_at(css("canvas"), 500.0, 300.0)
    tab.pointer_up()
    expect_close_view(tab, twin, F64(earlier + 1) * 21.0, 0.0)
  }
}

test "a press that's over neither moves the album's lace nor turns its page"
    with Mouse = UnheardRelease {} {
  set_time_limit(10m)
  tab = open_mailbox(saved: text_of(with_twelve_letters()))
  tab.resize(1280, 800)
  tab.press("a")
  (frame, lace) = (css(".zoomable-frame"), css(".lace"))
  for is_zoomed in [false, true] {
    if is_zoomed { tab.click("Zoom in") }
    for ending in Ending.all {
      wait(1s)
      before = tab.bounding_box(lace).x
      tab.point_at(frame, 500.0, 100.0)
      tab.pointer_down()
      tab.point_at(frame, 400.0, 100.0)
      if ending == :hidden {
        tab.hide()
        tab.show()
      }

      Mouse.is_let_go = ending != :hidden
      tab.point_at(frame, 50.0, 100.0)
      Mouse.is_let_go = false
      tab.pointer_up()
      wait(1s)
      expect tab.texts(css(".leaves span")) == ["1 of 2"]
      expect (before - tab.bounding_box(lace).x).round() == if is_zoomed { 100.0 } else { 0.0 }
    }
  }
}
