import test_tabs { BrowserTab, css, wait }
import ./looking { Color, all_places, bare_floor, colors, look, places }
import ./nametag
import ./rules/geometry { origin }
import ./rules/grip { grip_at }
import ./rules/helpers { come_back, letter_ids, run_seconds, text_of }
import ./rules/samples {
  after_two_posts, on_yellow, with_blue_over_yellow, with_nine_put_back, with_postman_at_door,
  with_yellow_kept, with_yellow_lace, yellow_id, yellow_level,
}
import ./visiting {
  close_up, mailbox_now, news, on_screen, open_mailbox, point_at, stored, tap_at, twin_after,
  zoom_right_in,
}

with test_tabs

// ## The postman

// The ids of the letters, with the most eaten first.
fn by_lace(twin: Mailbox) -> List<Int> {
  twin.heap.letters
    .map(letter => (-letter.paper.share_eaten(), letter.id))
    .sorted()
    .map(pair => pair.1)
}

// Whether this letter's cover is all that lies over the floor here.
fn is_all_there_is(twin: Mailbox, id: Int, at: Point) -> Bool {
  twin.heap.exposed_at(at).top() == :cover
    and twin.heap.letters.all(letter => letter.spans(at) == (letter.id == id))
}

fn leaves_laciest_in_sight(twin: Mailbox) -> Bool {
  by_lace(twin)[..2].all(id => all_places(twin, at => is_all_there_is(twin, id, at)).size > 300)
}

// Presses Post twice, at a moment when the new letters won't bury the two that are most eaten.
fn open_with_nine_letters() -> (BrowserTab, Mailbox) {
  var twin = twin_after(1)
  tab = open_mailbox(has_touch: true)
  wait(500ms)
  while not leaves_laciest_in_sight(after_two_posts(twin)) {
    run_seconds(edit twin, 1)
    wait(1s)
  }

  for _ in 0..2 {
    tab.click("Post")
    wait(3s)
  }

  (tab, after_two_posts(twin))
}

fn places_on(twin: Mailbox, id: Int) -> List<Point> {
  places(twin, at => is_all_there_is(twin, id, at))
}

// Presses P, and looks just as the letter that the postman takes goes out of the door.
fn watch_collection(tab: BrowserTab) {
  tab.press("p")
  wait(1500ms)
  look(tab)
}

// The floor is darker than any paper. A snail or a drop may have come to a place or two.
fn is_still_there(tab: BrowserTab, twin: Mailbox, id: Int) -> Bool {
  colors(tab, places_on(twin, id)).count(color => color.r > 140) >= 3
}

test "the postman doesn't take the laciest letter out of a hand that's holding it still" {
  set_time_limit(6m)
  (tab, twin) = open_with_nine_letters()
  laciest = by_lace(twin)[0]
  point_at(tab, places_on(twin, laciest)[2])
  tab.pointer_down()
  watch_collection(tab)
  expect is_still_there(tab, twin, laciest)
}

type Touch = hold | tap | interrupted_hold | hold_to_sprinkle

test "after one letter has been dragged, another is spared only while it's held to shift" {
  set_time_limit(15m)
  touch = each(Touch.all)
  (tab, full) = open_with_nine_letters()
  [first, second, ..] = by_lace(full) else panic("there are nine letters")
  start = places_on(full, first)[2]
  point_at(tab, start)
  tab.pointer_down()
  point_at(tab, start.ahead(0, 10 * mm))
  point_at(tab, start)
  tab.pointer_up()

  (x, y) = on_screen(places_on(full, second)[2])
  if touch == :hold_to_sprinkle { tab.press("2") }
  tab.finger_down(css("canvas"), x, y)
  if touch == :tap { tab.finger_up() }
  if touch == :interrupted_hold { tab.cancel_touch() }
  watch_collection(tab)
  expect is_still_there(tab, full, first)
  expect is_still_there(tab, full, second) == (touch == :hold)
}

test "when the postman may take nothing, the viewer is told why, but only after pressing Post" {
  set_time_limit(10m)
  var due = with_nine_put_back()
  due.send_for_post()
  nine = letter_ids(due)
  tab = open_mailbox(saved: text_of(due))
  expect news(tab).is_empty()
  tab.press("p")
  wait(500ms)
  expect news(tab) == [
    "No post. With 9 or more in the box the postman has to take one, but he leaves those that you've put back, are holding or dragged last.",
  ]

  tab.reload()
  wait(500ms)
  expect letter_ids(mailbox_now(tab)) == nine
  tab.press("3")
  tap_at(tab, origin)

  // All but the first press find him at the door.
  for _ in 0..9 {
    tab.press("p")
    wait(250ms)
  }

  expect letter_ids(mailbox_now(tab)) == nine[..8] + [28]
  expect stored(tab).postman.errand == :away
  expect not news(tab).any(text => text.starts_with("No post"))
}

// ## Keeping

test "with Keep, a tap on a letter that's under half eaten only says so, and a drag moves the view" {
  set_time_limit(6m)
  tab = open_mailbox()
  tab.press("3")
  tap_at(tab, origin)
  tap_at(tab, bare_floor)
  expect news(tab) == ["That letter is 20% eaten. It needs half before you can keep it."]

  // In the close view, the drag takes everything 63 pixels to the right.
  zoom_right_in(tab)
  (x, y) = close_up(origin)
  tab.point_at(css("canvas"), x, y)
  tab.pointer_down()
  tab.point_at(css("canvas"), x + 63.0, y)
  tab.pointer_up()
  wait(2500ms)

  // A drop or a shifted letter would have set the snails on another course by now.
  twin = twin_after(3)
  expect text_of(mailbox_now(tab)) == text_of(twin)
  number = twin.snails.find_last_where(snail => snail.at.is_within(30 * mm, origin))
    else panic("no snail is near the middle")
  (snail_x, snail_y) = close_up(twin.snails[number].at)
  tab.point_at(css("canvas"), snail_x + 63.0, snail_y)
  expect tab.texts(css(".nametag h2")) == [nametag.names[number]]
}

// How much of a letter's lower edge is gold, out of ten places.
fn ribbon_along(tab: BrowserTab, twin: Mailbox, level: Int) -> Int {
  letter = twin.heap.letters[level]
  edge = List.filled_by(10, k => {
    letter.pose.to_mailbox(Point { x: (k - 2) * 8 * mm, y: letter.paper.rows * mm / 2 + 160 })
  })

  colors(tab, edge)
    .count(color => color.r > 240 and color.g > 180 and color.b < 210 and color.r > color.b + 45)
}

test "Keep marks the yellow letter, and a tap takes it and saves that at once" {
  set_time_limit(6m)
  var twin = come_back(with_yellow_lace())
  tab = open_mailbox(saved: text_of(twin))
  look(tab)
  expect ribbon_along(tab, twin, yellow_level) == 0
  tab.click("Keep")
  look(tab)
  expect ribbon_along(tab, twin, yellow_level) >= 8
  expect ribbon_along(tab, twin, 4) == 0

  before = mailbox_now(tab)
  tap_at(tab, on_yellow)
  expect news(tab) == ["The letter to The Postmistress is in your album."]
  after = stored(tab)
  expect after.heap.letters
    == before.heap.letters[..yellow_level] + before.heap.letters[yellow_level + 1..]
  expect after.snails == before.snails and after.snails[0].moisture.is_sealed
  expect after.album.lace.map(kept => kept.paper.unfold())
    == [before.heap.letters[yellow_level].paper]

  // The floor is darker than any paper.
  look(tab)
  bared = places(before, at => is_all_there_is(before, yellow_id, at))
  expect colors(tab, bared).count(color => color.r < 115) >= 4
  counts = tab.texts(css(".tally"))
  tab.reload()
  wait(500ms)
  expect tab.texts(css(".tally")) == counts
  expect mailbox_now(tab).album == after.album and stored(tab).heap.level_of(yellow_id) is none
}

fn is_stitch(color: Color) -> Bool { color.r > 240 and color.g > 230 and color.r > color.b + 30 }

test "with Keep, pale stitches show a ready letter's outline across the one that hides it" {
  set_time_limit(6m)
  twin = come_back(with_blue_over_yellow())
  tab = open_mailbox(saved: text_of(twin))

  // This much of the yellow letter's upper edge lies under the blue one.
  yellow = twin.heap.letters[yellow_level]
  edge = List.filled_by(70, k => {
    yellow.pose.to_mailbox(Point { x: (k - 30) * mm, y: yellow.paper.rows * mm / -2 })
  })

  expect edge.all(at => grip_at(twin.heap, at)?.id == 10)
  look(tab)
  expect colors(tab, edge).count(is_stitch) == 0
  tab.press("3")
  look(tab)

  // A stitch and its gap take 7 mm, so there are ten, but a snail may be crawling over one or two.
  pale = colors(tab, edge).map(is_stitch)
  stitches =
    List.filled_by(70, k => pale[k] and (k == 0 or not pale[k - 1])).count(starts => starts)
  expect 8 <= stitches <= 11
}

test "a tap on a letter that hides a ready one says so, and where that one shows it can be kept" {
  set_time_limit(6m)
  tab = open_mailbox(saved: text_of(with_blue_over_yellow()))
  tab.press("3")
  tap_at(tab, on_yellow)
  tap_at(tab, Point { x: 130 * mm, y: -10 * mm })
  expect news(tab) == [
    "That letter is 38% eaten. It needs half before you can keep it.",
    "That letter is 38% eaten. It needs half before you can keep it. A ready one is underneath. Tap where it shows, or shift the one on top.",
  ]

  expect mailbox_now(tab).album.lace.is_empty()
  tap_at(tab, Point { x: 70 * mm, y: 96 * mm })
  expect news(tab)[0] == "The letter to The Postmistress is in your album."
}

test "a letter that's been put back is edged in gold, and can be kept again" {
  set_time_limit(6m)
  tab = open_mailbox(saved: text_of(with_yellow_kept()))
  tab.press("a")
  tab.click("Put back")
  tab.press("3")
  look(tab)
  before = mailbox_now(tab)
  expect ribbon_along(tab, before, 6) >= 8
  tap_at(tab, origin)
  expect stored(tab).album.lace.map(kept => kept.paper.unfold()) == [before.heap.letters[6].paper]
}

test "Keep is refused while the postman pulls, and he finishes after a reload" {
  set_time_limit(6m)
  tab = open_mailbox(saved: text_of(with_postman_at_door()))
  tab.press("3")
  pulled = mailbox_now(tab)
  expect pulled.postman.is_holding(yellow_id)
  tap_at(tab, places(pulled, at => grip_at(pulled.heap, at)?.id == yellow_id)[2])
  expect news(tab) == ["The postman has hold of that letter."]

  tab.reload()
  wait(5s)
  later = mailbox_now(tab)
  expect letter_ids(later) == [3, 4, 5, 7, 8, 9, 10, 11, 12]
  expect later.postman.errand == :away and later.album.lace.is_empty()
}
