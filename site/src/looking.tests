// Helpers for page tests that look at the picture. They ask a twin of the page's mailbox where each
// thing should be drawn.
import test_tabs { BrowserTab, css, wait }
import ./rules/geometry { Point, mm }
import ./rules/helpers { run_seconds }
import ./rules/mailbox { Mailbox }
import ./rules/paper { Layer }
import ./rules/samples { pink_level }
import ./visiting { close_up, is_in_close_up, on_screen }

pub data Color { r: Int, g: Int, b: Int }

// A test's GPU is slow, so it only draws when the test is about to look. This takes half a second.
pub fn look(tab: BrowserTab) {
  tab.set_gpu_drawing(true)
  wait(500ms)
  tab.set_gpu_drawing(false)
}

pub fn color_at(tab: BrowserTab, at: Point) -> Color {
  (x, y) = on_screen(at)
  color = tab.color_at(css("canvas"), x, y)
  Color { r: color.r, g: color.g, b: color.b }
}

pub fn color_close_up(tab: BrowserTab, at: Point) -> Color {
  (x, y) = close_up(at)
  color = tab.color_at(css("canvas"), x, y)
  Color { r: color.r, g: color.g, b: color.b }
}

// A place, and eight more around it.
pub fn around(at: Point, gap: Int = 120) -> List<Point> {
  List.filled_by(9, k => at.plus(Point { x: (k % 3 - 1) * gap, y: (k / 3 - 1) * gap }))
}

pub fn is_in_view(twin: Mailbox, at: Point) -> Bool {
  twin.snails.all(snail => not snail.at.is_within(14 * mm, at))
    and twin.drops.all(drop => not drop.at.is_within(6 * mm, at))
}

// The places that are well inside the wanted part of the mailbox, and that no snail or drop hides.
pub fn all_places(twin: Mailbox, is_wanted: fn(Point) -> Bool) -> List<Point> {
  var found = List<Point>()
  for y in -95..95 {
    for x in -185..185 {
      at = Point { x: x * mm, y: y * mm }
      if not is_wanted(at) or not around(at).all(near => is_wanted(near)) { continue }
      if is_in_view(twin, at) { found.push(at) }
    }
  }

  found
}

// Five of those, well spread out.
pub fn places(twin: Mailbox, is_wanted: fn(Point) -> Bool) -> List<Point> {
  found = all_places(twin, is_wanted)
  expect found.size >= 5
  List.filled_by(5, k => found[(2 * k + 1) * found.size / 10])
}

// Lets the page and its twin run on until there are such places, which is up to the snails.
pub fn wait_for_places(edit twin: Mailbox, is_wanted: fn(Mailbox, Point) -> Bool) {
  while all_places(twin, at => is_wanted(twin, at)).size < 5 {
    run_seconds(edit twin, 5)
    wait(5s)
  }
}

pub fn colors(tab: BrowserTab, places: [Point]) -> List<Color> {
  places.map(at => color_at(tab, at))
}

pub fn is_bluer(after: Color, before: Color) -> Bool {
  after.b - after.r > before.b - before.r + 20
}

// ## Places on a first visit

pub const bare_floor = Point { x: 194 * mm, y: -58 * mm }

// Whether this layer of the pink letter shows here.
pub fn shows(twin: Mailbox, at: Point, layer: Layer) -> Bool {
  twin.heap.top_at(at) == pink_level and twin.heap.exposed_at(at).top() == layer
}

// Nothing is printed on the left of the pink letter's cover.
pub fn is_blank(twin: Mailbox, at: Point) -> Bool {
  is_on_left = twin.heap.letters[pink_level].pose.to_local(at).x < -20 * mm
  is_on_left and shows(twin, at, :cover) and not twin.heap.exposed_at(at).is_glued
}

// Dry paper on the pink letter, with room to drag from it in the close view.
pub fn bare_spot(twin: Mailbox) -> Point {
  places(twin, at => {
    shows(twin, at, :cover)
      and twin.heap.ground_at(at) == :dry
      and is_in_close_up(at.ahead(0, 15 * mm))
      and is_in_close_up(at)
      and not twin.heap.exposed_at(at).is_glued
  })[2]
}
