import test_tabs { BrowserTab, css, wait }
import ./rules/geometry { origin }
import ./rules/helpers { run_seconds, run_ticks, text_of }
import ./visiting { click_here, mailbox_now, news, open_mailbox, tap_at, twin_after, zoom_right_in }

with test_tabs

test "holding H hurries the snails, and doesn't flicker" {
  set_time_limit(6m)
  tab = open_mailbox()
  tab.key_down("h")
  tab.key_repeat("h")
  tab.key_up("h")
  expect tab.attribute("Hurry", "aria-pressed") == "true"
}

fn switches(tab: BrowserTab) -> List<Text?> {
  Command.all.map(command => tab.attribute(css("[aria-label={command.label}]"), "aria-pressed"))
}

test "however long a key is held, the toolbar stays as its first press left it" {
  set_time_limit(6m)
  tab = open_mailbox()
  for command in Command.all {
    tab.key_down(command.keys)
    first = switches(tab)
    for _ in 0..3 {
      tab.key_repeat(command.keys)
      expect switches(tab) == first
    }

    tab.key_up(command.keys)

    // The next key wouldn't get past the album.
    if command == :album { tab.click("Close") }
  }
}

test "the help opens and closes, and the hint follows the tool" {
  set_time_limit(6m)
  tab = open_mailbox()
  expect tab.is_visible("Tap for a raindrop. Drag a letter to shift it.")
  tab.click("Sprinkle")
  expect tab.is_visible("Drag to lay a wet path. Flick to throw drops.")
  tab.press("?")
  expect tab.is_visible("Somebody left the mailbox open")
  for word in ["Choose Keep", "Your album", "Put back", "never takes", "Start over"] {
    expect tab.has_text(css("dialog"), word)
  }

  tab.click("Back to the snails")
  expect not tab.is_visible("Somebody left the mailbox open")
}

// ## Double clicks

type Closer = close | outside_album_over_post | back_to_snails | outside_help

fn middle_of(tab: BrowserTab, target: Str) -> (F64, F64) {
  box = tab.bounding_box(target)
  (box.x + box.width / 2.0, box.y + box.height / 2.0)
}

// Returns the place in the window that was clicked.
fn open_and_close(tab: BrowserTab, closer: Closer) -> (F64, F64) {
  tab.press(if closer is :close | :outside_album_over_post { "a" } else { "?" })
  (x, y) = match closer {
    :close => middle_of(tab, "Close")
    :outside_album_over_post => middle_of(tab, css("[aria-label=Post]"))
    :back_to_snails => {
      tab.hover("Back to the snails")  // This scrolls down to it.
      middle_of(tab, "Back to the snails")
    }
    :outside_help => (640.0, 300.0)
  }

  point_in_window(tab, x, y)
  click_here(tab)
  expect tab.count(css("dialog")) == 0
  (x, y)
}

fn point_in_window(tab: BrowserTab, x: F64, y: F64) {
  if tab.count(css("dialog")) == 0 { return tab.point_at(css("html"), x, y) }
  box = tab.bounding_box(css("dialog"))
  tab.point_at(css("dialog"), x - box.x, y - box.y)
}

test "however a click closes the album or Help, the next does nothing to the mailbox" {
  set_time_limit(15m)
  var twin = twin_after(1)
  tab = open_mailbox()
  wait(500ms)
  tab.press(each("1", "2", "3"))
  for closer in Closer.all {
    (x, y) = open_and_close(tab, closer)
    click_here(tab)
    wait(450ms)
    run_ticks(edit twin, 27)

    // The hand slips during this one.
    point_in_window(tab, x, y - 19.0)
    tab.pointer_down()
    point_in_window(tab, x, y)
    tab.pointer_up()
    expect news(tab).is_empty()
  }

  // A drop would set the snails on another course.
  wait(2s)
  run_seconds(edit twin, 2)
  expect text_of(mailbox_now(tab)) == text_of(twin)
}

// With Keep, a click that counts is answered by a refusal.
fn expect_click_counts(tab: BrowserTab, x: F64, y: F64) {
  point_in_window(tab, x, y)
  click_here(tab)
  expect news(tab).size == 1
  tab.click("Dismiss")
}

test "a click counts if it's farther off or later, or if a key did the closing, and so does a drag" {
  set_time_limit(10m)
  tab = open_mailbox()
  zoom_right_in(tab)
  tab.press("3")
  (x, y) = open_and_close(tab, :back_to_snails)
  expect_click_counts(tab, x + 15.0, y - 15.0)
  wait(510ms)
  expect_click_counts(tab, x, y)
  for key in ["escape", "enter"] {
    tab.press("?")
    point_in_window(tab, x, 200.0)
    click_here(tab)
    tab.press_in("Back to the snails", key)
    expect_click_counts(tab, x, 200.0)
  }

  tab.press("1")
  _ = open_and_close(tab, :back_to_snails)
  tab.pointer_down()
  point_in_window(tab, x, y - 30.0)
  tab.pointer_up()
  expect mailbox_now(tab).save().last_dragged is not none
}

test "a double tap on Help's button drops no water, but two quick taps on the box make two drops" {
  set_time_limit(6m)
  var twin = twin_after(1)
  tab = open_mailbox(has_touch: true)
  wait(500ms)
  tab.press("?")
  tab.hover("Back to the snails")
  box = tab.bounding_box("Back to the snails")
  tab.finger_down("Back to the snails", 40.0, 5.0)
  tab.finger_up()
  tab.finger_down(css("canvas"), box.x + 40.0, box.y + 5.0)
  tab.finger_up()

  for _ in 0..2 {
    tap_at(tab, origin)
    twin.flick(origin, origin)
    wait(100ms)
    run_ticks(edit twin, 6)
  }

  wait(3s)
  run_seconds(edit twin, 3)
  expect text_of(mailbox_now(tab)) == text_of(twin)
}
