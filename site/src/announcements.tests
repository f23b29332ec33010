import test_tabs { css, wait }
import ./rules/design { Picture }
import ./rules/helpers { run_seconds, text_of }
import ./rules/samples { pink_id, uncover_stamp }
import ./saving { mailbox_key }
import ./visiting { news, none_yet, open_mailbox, stamps_shown, tally, twin_after }

with test_tabs

test "only the first of each picture is announced, briefly, and the album adds up to the tally" {
  set_time_limit(10m)
  var twin = twin_after(1), expected = List<Text>(), heard = List<Text>(), showing = List<Text>()
  tab = open_mailbox()
  wait(500ms)
  tab.press("h")
  while Picture.all.all(picture => twin.album.count_of(picture) < 2) {
    before = twin.album.pictures()
    run_seconds(edit twin, 8)
    for picture in twin.album.pictures() {
      if not before.has(picture) {
        expected.push("Your first {picture.name} stamp! It's in your album.")
      }
    }

    wait(2s)
    heard += news(tab).filter(text => not showing.has(text))
    showing = news(tab)
  }

  expect heard.sorted() == expected.sorted() and expected.size >= 3
  tab.click("Album")
  expect stamps_shown(tab) == Picture.all.map(picture => {
    count = twin.album.count_of(picture)
    if count == 0 { none_yet } else { "{picture.name} ×{count}" }
  })

  expect tab.texts(css(".tally")) == [tally(twin)]
  wait(6s)
  expect news(tab).is_empty()
  tab.reload()
  wait(500ms)
  expect news(tab).is_empty()
}

test "the stamps that come with a late save aren't announced" {
  set_time_limit(6m)
  var late = twin_after(0)
  uncover_stamp(edit late, pink_id)
  run_seconds(edit late, 1)
  expect late.album.pictures().size == 3
  tab = open_mailbox()
  tab.store(:unsent, mailbox_key, text_of(late))
  wait(500ms)
  expect tab.has_text(css(".tally"), "3 stamps") and news(tab).is_empty()
}
