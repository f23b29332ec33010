// Helpers for tests that look at the picture. The page is deterministic, so a test runs a twin of
// its mailbox, and asks that where each thing should be drawn.
import test_tabs { BrowserTab, css, open_blank_tab, wait }
import ./rules/geometry { Point, mm }
import ./rules/helpers { after_seconds, run_seconds }
import ./rules/mailbox { Mailbox }
import ./saving { mailbox_key, newest_tab_key }

pub data Color { r: Int, g: Int, b: Int }

// `saved` is what an earlier visit left in the browser.
pub fn open_mailbox(has_touch: Bool = false, saved: Str? = none) -> BrowserTab {
  tab = open_blank_tab()
  if has_touch { tab.add_touch_screen() }
  tab.add_gpu()
  tab.resize(714, 438)
  tab.set_frame_rate(4)
  tab.set_gpu_drawing(false)
  tab.visit("/")
  if saved is some(text) { come_back_to(tab, text) }
  wait(500ms)
  tab
}

// Only an open page can be given a saved mailbox, so it's made to stand back as if for a newer tab.
pub fn come_back_to(tab: BrowserTab, saved: Str) {
  number = tab.stored(:local, newest_tab_key)?.to_int() else panic("the tab has no number")
  tab.store(:local, newest_tab_key, "{number + 1}")
  tab.store(:unsent, mailbox_key, saved)
  tab.reload()
}

// A test's GPU is slow, so it only draws when the test is about to look. This takes half a second.
pub fn look(tab: BrowserTab) {
  tab.set_gpu_drawing(true)
  wait(500ms)
  tab.set_gpu_drawing(false)
}

pub fn twin_after(seconds: Int) -> Mailbox { after_seconds(Mailbox.after_rain(), seconds) }

// The newest comes first.
pub fn news(tab: BrowserTab) -> List<Text> {
  tab.texts(css(".toast")).map(text => text.replace(" ×", ""))
}

pub fn tally(twin: Mailbox) -> Text {
  sealed = twin.snails.count(snail => snail.moisture.is_sealed)
  "{48 - sealed} awake · {sealed} sealed · {twin.album.stamps.size} stamps uncovered"
}

// The window's place for one in the mailbox. At this size there are 1.5 pixels to a millimeter.
pub fn on_screen(at: Point) -> (F64, F64) {
  (F64(at.to_mm().x + 8) * 1.5 + 357.0, F64(at.to_mm().y) * 1.5 + 219.0)
}

pub fn point_at(tab: BrowserTab, at: Point) {
  (x, y) = on_screen(at)
  tab.point_at(css("canvas"), x, y)
}

pub fn tap_at(tab: BrowserTab, at: Point) {
  point_at(tab, at)
  click_here(tab)
}

// Clicks whatever is under the pointer.
pub fn click_here(tab: BrowserTab) {
  tab.pointer_down()
  tab.pointer_up()
}

// The pointer rests before it's let go, so this is never a flick.
pub fn drag(tab: BrowserTab, from: Point, to: Point) {
  point_at(tab, from)
  tab.pointer_down()
  point_at(tab, to)
  wait(500ms)
  tab.pointer_up()
}

// The name on the tag, once the pointer has come here. The tag stays up if there's no snail here,
// so a tap on the far wall puts it away first.
pub fn name_at(tab: BrowserTab, at: Point) -> List<Text> {
  tab.point_at(css("canvas"), 700.0, 219.0)
  tab.pointer_down()
  tab.pointer_up()
  expect tab.count(css(".nametag")) == 0
  point_at(tab, at)
  tab.texts(css(".nametag h2"))
}

pub fn color_at(tab: BrowserTab, at: Point) -> Color {
  (x, y) = on_screen(at)
  color = tab.color_at(css("canvas"), x, y)
  Color { r: color.r, g: color.g, b: color.b }
}

pub fn zoom_right_in(tab: BrowserTab) {
  for _ in 0..9 { tab.scroll_by(css("canvas"), 0.0, -2000.0) }
}

// The window's place for one in the mailbox, once the view has been zoomed right in.
pub fn close_up(at: Point) -> (F64, F64) {
  (x, y) = on_screen(at)
  (357.0 + (x - 357.0) * 3.5, 219.0 + (y - 219.0) * 3.5)
}

pub fn is_in_close_up(at: Point) -> Bool {
  (x, y) = close_up(at)
  0.0 < x < 714.0 and 0.0 < y < 438.0
}

pub fn color_close_up(tab: BrowserTab, at: Point) -> Color {
  (x, y) = close_up(at)
  color = tab.color_at(css("canvas"), x, y)
  Color { r: color.r, g: color.g, b: color.b }
}

// A place, and eight more around it.
pub fn around(at: Point, gap: Int = 120) -> List<Point> {
  List.filled_by(9, k => at.plus(Point { x: (k % 3 - 1) * gap, y: (k / 3 - 1) * gap }))
}

pub fn is_in_view(twin: Mailbox, at: Point) -> Bool {
  twin.snails.all(snail => not snail.at.is_within(14 * mm, at))
    and twin.drops.all(drop => not drop.at.is_within(6 * mm, at))
}

// The places that are well inside the wanted part of the mailbox, and that no snail or drop hides.
pub fn all_places(twin: Mailbox, is_wanted: fn(Point) -> Bool) -> List<Point> {
  var found = List<Point>()
  for y in -95..95 {
    for x in -185..185 {
      at = Point { x: x * mm, y: y * mm }
      if not is_wanted(at) or not around(at).all(near => is_wanted(near)) { continue }
      if is_in_view(twin, at) { found.push(at) }
    }
  }

  found
}

// Five of those, well spread out.
pub fn places(twin: Mailbox, is_wanted: fn(Point) -> Bool) -> List<Point> {
  found = all_places(twin, is_wanted)
  expect found.size >= 5
  List.filled_by(5, k => found[(2 * k + 1) * found.size / 10])
}

// Lets the page and its twin run on until there are such places, which is up to the snails.
pub fn wait_for_places(edit twin: Mailbox, is_wanted: fn(Mailbox, Point) -> Bool) {
  while all_places(twin, at => is_wanted(twin, at)).size < 5 {
    run_seconds(edit twin, 5)
    wait(5s)
  }
}

pub fn colors(tab: BrowserTab, places: [Point]) -> List<Color> {
  places.map(at => color_at(tab, at))
}
