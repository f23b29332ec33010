import test_tabs { BrowserTab, css, wait }
import ./looking { around, color_at, colors, look, places }
import ./rules/geometry { Point, mm, origin }
import ./rules/helpers { lace_ids, letter_ids, text_of }
import ./rules/paper { Cell, Paper }
import ./rules/samples {
  graze_until, on_yellow, pink_id, with_full_album, with_nine_put_back, with_twelve_letters,
  with_yellow_kept, with_yellow_lace, yellow_id, yellow_level,
}
import ./visiting {
  click_here, mailbox_now, news, none_yet, open_mailbox, point_at, stamps_shown, stored,
  stored_text, tap_at, twin_after,
}

with test_tabs

// The color near the top left of a stamp's picture.
fn sky_of(tab: BrowserTab, picture: Picture) -> test_tabs.TestColor {
  tab.color_at(css(".stamps li:nth-child({Int(picture) + 1}) canvas"), 13.0, 13.0)
}

test "a first visit's album has a sailboat and a tulip, and the mailbox waits while it's open" {
  set_time_limit(6m)
  (tab, twin) = (open_mailbox(), twin_after(1))
  wait(500ms)
  expect news(tab).is_empty()
  tab.press("a")
  expect stamps_shown(tab)
    == [none_yet, "sailboat ×1", none_yet, none_yet, "tulip ×1", none_yet, none_yet]
  (blue, pink) = (sky_of(tab, :sailboat), sky_of(tab, :tulip))
  expect blue.b > blue.r + 80 and pink.r > pink.g + 80 and sky_of(tab, :swallow).a == 0
  expect tab.texts(css(".tally")) == ["48 awake · 0 sealed · 2 stamps uncovered"]
  expect tab.is_visible("Stamps · 2 uncovered")
  expect tab.is_visible(css(".no-lace")) and tab.count(css(".lace")) == 0

  tab.press("p")
  wait(1m)
  tab.click("Close")
  expect text_of(mailbox_now(tab)) == text_of(twin)
  wait(1s)
  expect text_of(mailbox_now(tab)) == text_of(twin_after(2))
}

// The colors that the album shows for the places that are well inside the wanted cells. The yellow
// letter lies straight, in the middle of its picture, with 6 mm to spare above and below.
fn lace_colors(
  tab: BrowserTab,
  paper: Paper,
  is_wanted: fn(Cell) -> Bool,
) -> List<test_tabs.TestColor> {
  frame = tab.bounding_box(css(".lace"))
  scale = frame.height / F64((paper.rows + 12) * mm)
  found = List
    .filled_by(140 * 90, k => Point { x: (k % 140 - 70) * mm, y: (k / 140 - 45) * mm })
    .filter(at => around(at).all(near => is_wanted(paper.cell_at(near))))

  expect found.size >= 30
  List.filled_by(30, k => {
    at = found[k * found.size / 30]
    (x, y) = (frame.width / 2.0 + F64(at.x) * scale, frame.height / 2.0 + F64(at.y) * scale)
    tab.color_at(css(".lace"), x, y)
  })
}

fn expect_yellow_lace(tab: BrowserTab, paper: Paper) {
  expect tab.texts(css(".message dd")) == ["The Postmistress", "G. Nettle"]
  expect tab.texts(css(".message p")) == [
    "My last three letters arrived full of holes. My wife has put one under the teapot, where it is much admired. Might we have five more to match?",
  ]

  for hole in lace_colors(tab, paper, cell => cell.layers == 0) {
    expect hole.a == 255 and max(hole.r, max(hole.g, hole.b)) < 45
  }

  for lining in lace_colors(tab, paper, cell => cell.top() == :lining) {
    expect lining.b > lining.r + 40
  }

  // A few places have ink or the stamp on them, but none is slimy.
  cover = lace_colors(tab, paper, cell => cell.top() == :cover and not cell.is_glued)
  expect cover.count(color => color.r > 220 and color.r > color.b + 60) * 10 > cover.size * 8
}

test "a kept letter is shown with its holes and its words, after a reload or a lost GPU too" {
  set_time_limit(10m)
  tab = open_mailbox(saved: text_of(with_yellow_lace()))
  wait(3s)
  paper = mailbox_now(tab).heap.letters[yellow_level].paper
  tab.press("3")
  tap_at(tab, on_yellow)
  tab.set_gpu_drawing(true)
  tab.press("a")
  wait(1s)
  expect_yellow_lace(tab, paper)

  tab.set_gpu_drawing(false)
  tab.reload()
  wait(1s)
  tab.press("a")
  tab.lose_gpu(missing_for: 1s)
  tab.set_gpu_drawing(true)
  wait(4s)
  expect_yellow_lace(tab, paper)
}

// Whose letter the album is open at, and which page that is.
fn page_shown(tab: BrowserTab) -> List<Text> {
  [tab.texts(css(".message dd"))[0], tab.texts(css(".leaves span"))[0]]
}

test "a full album is leafed through from the newest, and has room once one is thrown away" {
  set_time_limit(10m)
  twin = with_full_album()
  (ready, unready) = (Point { x: 0, y: 66 * mm }, Point { x: 0, y: -64 * mm })
  tab = open_mailbox(saved: text_of(twin))
  tab.press("3")
  tap_at(tab, unready)
  tap_at(tab, ready)
  expect news(tab) == [
    "Your album is full, with 12 letters. Throw one away to make room.",
    "That letter is 30% eaten. It needs half before you can keep it.",
  ]

  tab.press("a")
  stamps = stamps_shown(tab)
  tab.press("left")
  expect page_shown(tab) == ["Lady Burdock", "1 of 12"]
  tab.click("Older")
  expect page_shown(tab) == ["Capt. J. Whelk", "2 of 12"]
  tab.press_in(css(".zoomable-frame"), "right")
  expect page_shown(tab) == ["Miss Clara Dewberry", "3 of 12"]
  tab.click("Newer")
  for _ in 0..11 { tab.press("right") }
  expect page_shown(tab) == ["Lady Burdock", "12 of 12"]

  tab.click("Throw away")
  tab.click("Cancel")
  expect page_shown(tab) == ["Lady Burdock", "12 of 12"]
  tab.click("Throw away")
  tab.click("Throw it away")
  expect page_shown(tab) == ["Mr. Silas Crumb", "11 of 11"] and stamps_shown(tab) == stamps
  expect stored(tab).album.lace == twin.album.lace[..11]

  tab.press("escape")
  tap_at(tab, ready)
  tab.press("a")
  expect page_shown(tab) == ["Mr. Silas Crumb", "1 of 12"]
  expect stored(tab).album.lace[0].id == 21
}

test "however long the GPU is gone, the album stays open at its page, and its lace comes back" {
  set_time_limit(10m)
  var twin = with_yellow_kept()
  graze_until(edit twin, pink_id, 50)
  expect twin.keep(origin) == pink_id
  tab = open_mailbox(saved: text_of(twin))
  tab.press("a")
  tab.click("Older")
  tab.set_gpu_drawing(true)
  for gap in [1s, 5s] {
    tab.lose_gpu(missing_for: gap)
    for _ in 0..8 {
      wait(1s)
      expect tab.texts(css(".leaves span")) == ["2 of 2"]
    }

    expect_yellow_lace(tab, twin.album.lace[1].paper.unfold())
  }
}

// ## Putting back

test "Put back closes the album, saves at once, and draws the yellow letter on top in the middle" {
  set_time_limit(10m)
  tab = open_mailbox(saved: text_of(with_yellow_lace()))
  tab.press("3")
  tap_at(tab, on_yellow)
  tab.press("1")
  wait(6s)
  tab.press("a")
  before = mailbox_now(tab)
  tab.click("Put back")
  expect tab.count(css("dialog")) == 0
  expect news(tab)[0] == "The letter to The Postmistress is back in the box."
  after = stored(tab)
  letter = after.heap.letters[6]
  expect after.heap.letters[..6] == before.heap.letters and after.album.lace.is_empty()
  expect letter.id == yellow_id and letter.paper == before.album.lace[0].paper.unfold()

  // The pink letter lies just below it.
  look(tab)
  cover = places(after, at => letter.cell_at(at) == Cell {} and at.y > 30 * mm)
  expect colors(tab, cover).count(color => color.g > 170 and color.g > color.b + 35) >= 4
  holes = places(after, at => {
    letter.spans(at) and after.heap.top_at(at) == 5 and after.heap.exposed_at(at) == Cell {}
  })

  expect colors(tab, holes).count(color => color.r > 150 and color.g < color.b + 20) >= 4
  wait(5s)
  expect not news(tab).has("The letter to The Postmistress is back in the box.")
  tab.press("a")
  expect tab.is_visible(css(".no-lace"))
}

test "snails stay as they were when a letter is put back, and then ride on it" {
  set_time_limit(6m)
  tab = open_mailbox(saved: text_of(with_yellow_kept()))
  tab.press("a")
  before = mailbox_now(tab)
  tab.click("Put back")
  expect mailbox_now(tab).snails == before.snails
  expect before.snails[0].moisture.is_sealed and not before.snails[1].moisture.is_sealed

  shift = Point { x: 30 * mm, y: 0 }
  point_at(tab, origin)
  tab.pointer_down()
  point_at(tab, shift)
  tab.pointer_up()
  after = mailbox_now(tab)
  for number in [0, 1] {
    expect after.snails[number].at == before.snails[number].at.plus(shift)
  }
}

test "Put back takes the letter that's shown, and a full box leaves the album open at the next" {
  set_time_limit(10m)
  var twin = with_twelve_letters()
  expect twin.keep(origin) == 11
  tab = open_mailbox(saved: text_of(twin))
  tab.press("a")
  tab.click("Older")
  expect page_shown(tab) == ["Mr. Silas Crumb", "2 of 3"]
  tab.click("Put back")
  expect letter_ids(stored(tab)) == letter_ids(twin) + [10]

  tab.press("a")
  expect page_shown(tab) == ["Miss Edith Plumb", "1 of 2"]
  tab.click("Older")
  full = text_of(mailbox_now(tab))
  tab.click("Put back")
  expect news(tab)[0] == "The box is full, with 12 letters. Keep one to make room."
  expect page_shown(tab) == ["Lady Burdock", "2 of 2"] and text_of(mailbox_now(tab)) == full

  tab.click("Close")
  tab.press("3")
  tap_at(tab, origin)
  tab.press("a")
  for _ in 0..2 { tab.click("Older") }
  tab.click("Put back")
  tab.reload()
  wait(500ms)
  expect letter_ids(mailbox_now(tab)) == letter_ids(twin) + [9]

  // The postman takes number 21, the most eaten that wasn't put back, and his own goes on top.
  tab.press("p")
  wait(5s)
  expect letter_ids(mailbox_now(tab)) == [22, 20, 19, 18, 17, 16, 15, 14, 13, 12, 9, 28]
}

test "a double click on Put back leaves the letter in the box, and a click a second later keeps it" {
  set_time_limit(10m)
  tab = open_mailbox(saved: text_of(with_nine_put_back()))
  tab.resize(1920, 1080)
  wait(500ms)
  tab.press("3")
  tab.press("a")
  tab.click("Older")
  wait(500ms)
  tab.hover("Put back")
  click_here(tab)
  wait(100ms)
  click_here(tab)
  expect news(tab) == ["The letter to Mr. Silas Crumb is back in the box."]
  expect letter_ids(stored(tab)).last() == 10
  expect lace_ids(stored(tab)) == [11, 9]
  wait(1s)
  click_here(tab)
  expect lace_ids(stored(tab)) == [10, 11, 9]
}

// ## Saving, starting over and phones

test "with storage full, a kept letter is in the album for this visit, and said not to be saved" {
  set_time_limit(6m)
  left = text_of(with_yellow_lace())
  tab = open_mailbox(saved: left)
  tab.set_storage_full(true)
  tab.press("3")
  tap_at(tab, on_yellow)
  expect news(tab)
    == ["The letter to The Postmistress is in your album for this visit, but it isn't saved."]
  tab.press("a")
  expect page_shown(tab) == ["The Postmistress", "1 of 1"]
  expect tab.has_text(css(".album .saving"), "This browser won't save")
  expect stored_text(tab) == left
}

test "Start over asks first, and then saves and draws a first visit" {
  set_time_limit(6m)
  tab = open_mailbox(saved: text_of(with_full_album()))
  tab.press("a")
  tab.click("Start over")
  tab.click("Cancel")
  expect page_shown(tab) == ["Lady Burdock", "1 of 12"]
  tab.click("Start over")
  tab.click("Yes, start over")
  expect stored_text(tab) == text_of(twin_after(0))
  expect tab.is_visible(css(".no-lace")) and news(tab) == ["The mailbox is as you first found it."]

  // The yellow letter is back, where there was bare floor.
  tab.click("Close")
  look(tab)
  expect color_at(tab, Point { x: 50 * mm, y: 95 * mm }).r > 180
}

fn expect_on_phone(tab: BrowserTab, target: Str) {
  for box in tab.bounding_boxes(target) {
    expect box.x >= 0.0
      and box.x + box.width <= 390.0
      and box.y >= 0.0
      and box.y + box.height <= 800.0
  }
}

// How many of ten places on a line are red paint. Moss and ivy hide some of each wall.
fn red_along(tab: BrowserTab, from: (F64, F64), step: (F64, F64)) -> Int {
  List
    .filled_by(10, k => {
      (x, y) = (from.0 + step.0 * F64(k), from.1 + step.1 * F64(k))
      tab.color_at(css(".mailbox"), (x + 246.0) * 390.0 / 476.0, 400.0 + y * 390.0 / 476.0)
    })
    .count(color => color.r > color.g + 35)
}

test "on an upright phone, the whole box, every button and a kept letter are on the screen" {
  set_time_limit(10m)
  tab = open_mailbox(has_touch: true, saved: text_of(with_full_album()))
  tab.resize(390, 800)
  wait(500ms)
  for finger in [1, 2] {
    tab.finger_down(css(".mailbox"), F64(finger * 350 - 330), 400.0, finger: finger)
  }

  for finger in [1, 2] {
    tab.finger_move(css(".mailbox"), F64(finger * 40 + 135), 400.0, finger: finger)
  }

  for finger in [1, 2] { tab.finger_up(finger: finger) }
  look(tab)
  expect red_along(tab, (-200.0, -131.0), (30.0, 0.0)) >= 3
  expect red_along(tab, (-200.0, 131.0), (30.0, 0.0)) >= 3
  expect red_along(tab, (-235.0, -100.0), (0.0, 22.0)) >= 3
  expect red_along(tab, (215.0, -100.0), (0.0, 22.0)) >= 1
  expect tab.count(css(".toolbar button")) == 8
  expect_on_phone(tab, css("button"))

  tab.click("Album")
  for _ in 0..11 {
    wait(500ms)
    expect_on_phone(tab, css(".album button, .stamps li, .lace, .message"))
    expect tab.texts(css(".message button")) == ["Put back", "Throw away"]
    expect not tab.overflows_horizontally(css("html, .album"))
    tab.click("Older")
  }

  tab.click("Close")
  tab.resize(320, 640)
  expect tab.bounding_boxes(css("button")).all(box => box.x >= 0.0 and box.x + box.width <= 320.0)
}

test "on a phone, each swipe across the lace turns one page, and stops at either end" {
  set_time_limit(10m)
  tab = open_mailbox(has_touch: true, saved: text_of(with_nine_put_back()))
  tab.resize(390, 800)
  tab.click("Album")
  frame = css(".zoomable-frame")
  var pages = List<Text>()
  for way in [-1.0, -1.0, -1.0, 1.0, 1.0, 1.0] {
    tab.finger_down(frame, 170.0 - way * 100.0, 80.0)
    for across in [0.0, 100.0] { tab.finger_move(frame, 170.0 + way * across, 80.0) }
    tab.finger_up()
    wait(1s)
    pages += tab.texts(css(".leaves span"))
  }

  expect pages == ["2 of 3", "3 of 3", "3 of 3", "2 of 3", "1 of 3", "1 of 3"]
}
