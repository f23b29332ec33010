// Helpers for page tests that look at the picture. They ask a twin of the page's mailbox where each
// thing should be drawn.
import test_tabs { BrowserTab, css, wait }
import ./rules/geometry { Point, mm }
import ./rules/helpers { run_seconds }
import ./rules/mailbox { Mailbox }
import ./visiting { close_up, on_screen }

pub data Color { r: Int, g: Int, b: Int }

// A test's GPU is slow, so it only draws when the test is about to look. This takes half a second.
pub fn look(tab: BrowserTab) {
  tab.set_gpu_drawing(true)
  wait(500ms)
  tab.set_gpu_drawing(false)
}

pub fn color_at(tab: BrowserTab, at: Point) -> Color {
  (x, y) = on_screen(at)
  color = tab.color_at(css("canvas"), x, y)
  Color { r: color.r, g: color.g, b: color.b }
}

pub fn color_close_up(tab: BrowserTab, at: Point) -> Color {
  (x, y) = close_up(at)
  color = tab.color_at(css("canvas"), x, y)
  Color { r: color.r, g: color.g, b: color.b }
}

// A place, and eight more around it.
pub fn around(at: Point, gap: Int = 120) -> List<Point> {
  List.filled_by(9, k => at.plus(Point { x: (k % 3 - 1) * gap, y: (k / 3 - 1) * gap }))
}

pub fn is_in_view(twin: Mailbox, at: Point) -> Bool {
  twin.snails.all(snail => not snail.at.is_within(14 * mm, at))
    and twin.drops.all(drop => not drop.at.is_within(6 * mm, at))
}

// The places that are well inside the wanted part of the mailbox, and that no snail or drop hides.
pub fn all_places(twin: Mailbox, is_wanted: fn(Point) -> Bool) -> List<Point> {
  var found = List<Point>()
  for y in -95..95 {
    for x in -185..185 {
      at = Point { x: x * mm, y: y * mm }
      if not is_wanted(at) or not around(at).all(near => is_wanted(near)) { continue }
      if is_in_view(twin, at) { found.push(at) }
    }
  }

  found
}

// Five of those, well spread out.
pub fn places(twin: Mailbox, is_wanted: fn(Point) -> Bool) -> List<Point> {
  found = all_places(twin, is_wanted)
  expect found.size >= 5
  List.filled_by(5, k => found[(2 * k + 1) * found.size / 10])
}

// Lets the page and its twin run on until there are such places, which is up to the snails.
pub fn wait_for_places(edit twin: Mailbox, is_wanted: fn(Mailbox, Point) -> Bool) {
  while all_places(twin, at => is_wanted(twin, at)).size < 5 {
    run_seconds(edit twin, 5)
    wait(5s)
  }
}

pub fn colors(tab: BrowserTab, places: [Point]) -> List<Color> {
  places.map(at => color_at(tab, at))
}
