// Helpers for page tests: open the page, point at it, and read what it says and saves. The page is
// deterministic, so a test can run a twin of its mailbox, and compare the two.
import test_tabs { BrowserTab, css, open_blank_tab, wait }
import ./nametag { names }
import ./rules/geometry { Point, mm }
import ./rules/helpers { after_seconds, read }
import ./rules/mailbox { Mailbox }
import ./saving { mailbox_key, newest_tab_key }

// `saved` is what an earlier visit left in the browser.
pub fn open_mailbox(has_touch: Bool = false, saved: Str? = none) -> BrowserTab {
  tab = open_blank_tab()
  if has_touch { tab.add_touch_screen() }
  tab.add_gpu()
  tab.resize(714, 438)
  tab.set_frame_rate(4)
  tab.set_gpu_drawing(false)
  tab.visit("/")
  if saved is some(text) { come_back_to(tab, text) }
  wait(500ms)
  tab
}

// Only an open page can be given a saved mailbox.
pub fn come_back_to(tab: BrowserTab, saved: Str) {
  stand_back(tab)
  tab.store(:unsent, mailbox_key, saved)
  tab.reload()
}

// Stops the page from saving, or taking up a save, as if a newer tab had been opened.
pub fn stand_back(tab: BrowserTab) {
  number = tab.stored(:local, newest_tab_key)?.to_int() else panic("the tab has no number")
  tab.store(:local, newest_tab_key, "{number + 1}")
}

pub fn twin_after(seconds: Int) -> Mailbox { after_seconds(Mailbox.after_rain(), seconds) }

// ## The pointer

// The window's place for one in the mailbox. At this size there are 1.5 pixels to a millimeter.
pub fn on_screen(at: Point) -> (F64, F64) {
  (F64(at.to_mm().x + 8) * 1.5 + 357.0, F64(at.to_mm().y) * 1.5 + 219.0)
}

pub fn point_at(tab: BrowserTab, at: Point) {
  (x, y) = on_screen(at)
  tab.point_at(css("canvas"), x, y)
}

pub fn tap_at(tab: BrowserTab, at: Point) {
  point_at(tab, at)
  click_here(tab)
}

// Clicks whatever is under the pointer.
pub fn click_here(tab: BrowserTab) {
  tab.pointer_down()
  tab.pointer_up()
}

// The pointer rests before it's let go, so this is never a flick.
pub fn drag(tab: BrowserTab, from: Point, to: Point) {
  point_at(tab, from)
  tab.pointer_down()
  point_at(tab, to)
  wait(500ms)
  tab.pointer_up()
}

pub fn zoom_right_in(tab: BrowserTab) {
  for _ in 0..9 { tab.scroll_by(css("canvas"), 0.0, -2000.0) }
}

// The window's place for one in the mailbox, once the view has been zoomed right in.
pub fn close_up(at: Point) -> (F64, F64) {
  (x, y) = on_screen(at)
  (357.0 + (x - 357.0) * 3.5, 219.0 + (y - 219.0) * 3.5)
}

pub fn is_in_close_up(at: Point) -> Bool {
  (x, y) = close_up(at)
  0.0 < x < 714.0 and 0.0 < y < 438.0
}

// ## What the page says

// The newest comes first.
pub fn news(tab: BrowserTab) -> List<Text> {
  tab.texts(css(".toast")).map(text => text.replace(" ×", ""))
}

pub fn tally(twin: Mailbox) -> Text {
  sealed = twin.snails.count(snail => snail.moisture.is_sealed)
  "{48 - sealed} awake · {sealed} sealed · {twin.album.stamps.size} stamps uncovered"
}

// The name on the tag, once the pointer has come here. The tag stays up if there's no snail here,
// so a tap on the far wall puts it away first.
pub fn name_at(tab: BrowserTab, at: Point) -> List<Text> {
  tab.point_at(css("canvas"), 700.0, 219.0)
  tab.pointer_down()
  tab.pointer_up()
  expect tab.count(css(".nametag")) == 0
  point_at(tab, at)
  tab.texts(css(".nametag h2"))
}

// This stands in the album for a picture that no stamp has had.
pub const none_yet = "Not found yet"

pub fn stamps_shown(tab: BrowserTab) -> List<Text> { tab.texts(css(".stamps li")) }

// ## What the page saves

pub fn stored_text(tab: BrowserTab) -> Text {
  tab.stored(:unsent, mailbox_key) else panic("nothing has been saved")
}

pub fn stored(tab: BrowserTab) -> Mailbox {
  read(stored_text(tab)) else panic("what was saved can't be read")
}

// Hiding a tab makes it save, and ends any press.
pub fn mailbox_now(tab: BrowserTab) -> Mailbox {
  tab.hide()
  tab.show()
  stored(tab)
}

// ## Finding the view by the snails' names

// Pointing at such a snail may name the one that's drawn over it.
pub fn is_under_another(twin: Mailbox, number: Int) -> Bool {
  twin.snails[number + 1..].any(later => later.at.is_within(7 * mm, twin.snails[number].at))
}

// Checks by the snails' names that the view is zoomed right in on the window's middle, and that the
// picture has then been moved by this many pixels.
pub fn expect_close_view(tab: BrowserTab, twin: Mailbox, across: F64, down: F64) {
  var seen = 0
  for number, snail in twin.snails {
    (was_x, was_y) = close_up(snail.at)
    (x, y) = (was_x + across, was_y + down)
    if is_under_another(twin, number) or not (0.0 < x < 714.0 and 0.0 < y < 390.0) { continue }
    tab.point_at(css("canvas"), x, y)
    expect tab.texts(css(".nametag h2")) == [names[number]]
    seen += 1
  }

  expect seen >= 2
}
