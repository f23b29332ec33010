import test_tabs { BrowserTab, css, wait }
import ./looking { bare_spot, color_close_up, colors, is_bluer, look, places, shows }
import ./nametag { names }
import ./presses { Mouse }
import ./rules/geometry { mm }
import ./rules/samples { pink_level }
import ./visiting {
  close_up, expect_close_view, is_under_another, on_screen, open_mailbox, twin_after, zoom_right_in,
}

with test_tabs

// Two fingers, this many pixels to either side of a place in the window.
fn move_fingers(tab: BrowserTab, x: F64, y: F64, spread: F64) {
  tab.finger_move(css("canvas"), x - spread, y, finger: 1)
  tab.finger_move(css("canvas"), x + spread, y, finger: 2)
}

test "a pinch zooms about the fingers and follows them, and doesn't drag the letter under them" {
  set_time_limit(6m)
  (tab, twin) = (open_mailbox(has_touch: true), twin_after(1))
  wait(500ms)
  middle = twin.heap.letters[pink_level].pose.center
  (x, y) = on_screen(middle)
  tab.finger_down(css("canvas"), x - 40.0, y, finger: 1)
  tab.finger_down(css("canvas"), x + 40.0, y, finger: 2)
  move_fingers(tab, x, y, 60.0)
  move_fingers(tab, x + 20.0, y - 30.0, 80.0)
  tab.finger_up(finger: 1)
  tab.finger_up(finger: 2)

  // Each snail should be twice as far from the fingers, which have moved 20 right and 30 up.
  var seen = 0
  for number, snail in twin.snails {
    if is_under_another(twin, number) or not snail.at.is_within(65 * mm, middle) { continue }
    (was_x, was_y) = on_screen(snail.at)
    tab.point_at(css("canvas"), x + 20.0 + (was_x - x) * 2.0, y - 30.0 + (was_y - y) * 2.0)
    expect tab.texts(css(".nametag h2")) == [names[number]]
    seen += 1
  }

  expect seen >= 5
}

type RightButton {}

RightButton is Mouse {
  fn button(self, _reported: Int) -> Int { 2 }
  fn buttons_down(self, reported: Int) -> Int { reported }
}

test "a drag with the right button moves the view, and nothing else" with Mouse = RightButton {} {
  set_time_limit(6m)
  (tab, twin, later) = (open_mailbox(), twin_after(1), twin_after(2))
  spot = bare_spot(later)
  zoom_right_in(tab)
  look(tab)
  paper = color_close_up(tab, spot)

  // In the close view, these 63 pixels are 12 mm.
  (x, y) = close_up(spot)
  tab.point_at(css("canvas"), x, y)
  tab.pointer_down()
  tab.point_at(css("canvas"), x + 63.0, y)
  tab.pointer_up()
  expect_close_view(tab, twin, 63.0, 0.0)
  look(tab)
  expect not is_bluer(color_close_up(tab, spot.ahead(0, 12 * mm)), paper)

  // Once the whole box is in view again, the letter's lining is found where it was.
  tab.press("0")
  look(tab)
  lining = places(later, at => shows(later, at, :lining))
  for color in colors(tab, lining) { expect color.g > color.r + 25 }
}

test "the arrow keys move the view once the help has been read" {
  set_time_limit(6m)
  (tab, twin) = (open_mailbox(), twin_after(1))
  wait(500ms)
  zoom_right_in(tab)
  tab.click("Help")
  tab.click("Back to the snails")
  expect_close_view(tab, twin, 0.0, 0.0)
  tab.press("left")
  expect_close_view(tab, twin, 71.4, 0.0)
}

// Each key moves the picture by a tenth of the window, and the last brings it back.
const arrow_tour = [
  ("left", 71.4, 0.0), ("up", 71.4, 43.8), ("right", 0.0, 43.8), ("down", 0.0, 0.0),
]

test "every arrow key moves the view, whichever control has the focus" {
  set_time_limit(6m)
  (tab, twin) = (open_mailbox(), twin_after(1))
  wait(500ms)
  zoom_right_in(tab)
  for _ in 0..tab.count(css("button:enabled")) {
    tab.press("tab")
    expect tab.count(css("button:focus")) == 1
    for (key, across, down) in arrow_tour {
      tab.press(key)
      expect_close_view(tab, twin, across, down)
    }
  }
}
