import test_tabs { BrowserTab, css, wait }
import ./looking { news, open_mailbox, point_at, tally, twin_after }
import ./rules/geometry { mm, origin }
import ./rules/grip { Grip }
import ./rules/saved { text_of }
import ./saving { mailbox_now }

with test_tabs

const none_yet = "Not found yet"

fn stamps_shown(tab: BrowserTab) -> List<Text> { tab.texts(css(".stamps li")) }

// The color near the top left of a stamp's picture.
fn sky_of(tab: BrowserTab, picture: Picture) -> test_tabs.TestColor {
  tab.color_at(css(".stamps li:nth-child({Int(picture) + 1}) canvas"), 13.0, 13.0)
}

test "a first visit's album has a sailboat and a tulip, and the mailbox waits while it's open" {
  set_time_limit(6m)
  (tab, twin) = (open_mailbox(), twin_after(1))
  wait(500ms)
  expect news(tab).is_empty()
  tab.press("a")
  expect stamps_shown(tab)
    == [none_yet, "sailboat ×1", none_yet, none_yet, "tulip ×1", none_yet, none_yet]
  (blue, pink) = (sky_of(tab, :sailboat), sky_of(tab, :tulip))
  expect blue.b > blue.r + 80 and pink.r > pink.g + 80 and sky_of(tab, :swallow).a == 0
  expect tab.texts(css(".tally")) == ["48 awake · 0 sealed · 2 stamps uncovered"]

  tab.press("p")
  wait(1m)
  tab.click("Close")
  expect text_of(mailbox_now(tab)) == text_of(twin)
  wait(1s)
  expect text_of(mailbox_now(tab)) == text_of(twin_after(2))
}

test "opening the album lets go of a letter, and the press that held it does nothing more" {
  set_time_limit(6m)
  var twin = twin_after(1)
  tab = open_mailbox()
  wait(500ms)
  (from, to) = (twin.heap.letters[6].pose.center, origin.ahead(0, 40 * mm))
  point_at(tab, from)
  tab.pointer_down()
  point_at(tab, to)
  tab.press("a")
  tab.press("escape")
  point_at(tab, from)
  tab.pointer_up()
  wait(2s)

  twin.drag(Grip { id: 9, local: origin }, to)
  twin.let_go()
  for _ in 0..120 { twin.tick() }
  expect text_of(mailbox_now(tab)) == text_of(twin)
}

test "only the first of each picture is announced, briefly, and the album adds up to the tally" {
  set_time_limit(10m)
  var twin = twin_after(1), expected = List<Text>(), heard = List<Text>(), showing = List<Text>()
  tab = open_mailbox()
  wait(500ms)
  tab.press("h")
  while Picture.all.all(picture => twin.album.count_of(picture) < 2) {
    before = twin.album.pictures()
    for _ in 0..8 * 60 { twin.tick() }
    for picture in twin.album.pictures() {
      if not before.has(picture) {
        expected.push("Your first {picture.name} stamp! It's in your album.")
      }
    }

    wait(2s)
    heard += news(tab).filter(text => not showing.has(text))
    showing = news(tab)
  }

  expect heard.sorted() == expected.sorted() and expected.size >= 3
  tab.click("Album")
  expect stamps_shown(tab) == Picture.all.map(picture => {
    count = twin.album.count_of(picture)
    if count == 0 { none_yet } else { "{picture.name} ×{count}" }
  })

  expect tab.texts(css(".tally")) == [tally(twin)]
  wait(6s)
  expect news(tab).is_empty()
  tab.reload()
  wait(500ms)
  expect news(tab).is_empty()
}
