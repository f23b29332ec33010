import test_tabs { css, open_tab, wait }
import ./draw/figure { Figure }
import ./looking { Color, colors, look, places }
import ./rules/design { Design }
import ./rules/geometry { Point, mm, origin }
import ./rules/helpers { letter_ids, run_seconds, run_ticks }
import ./rules/samples { pink_id, yellow_id, yellow_level }
import ./visiting { mailbox_now, news, open_mailbox, tally, tap_at, twin_after }

with test_tabs

test "a first visit that's left alone is as it has always been, after two minutes and after three" {
  set_time_limit(6m)
  tab = open_mailbox()
  wait(3500ms)

  // From here on, each second is four for the snails.
  tab.press("h")
  wait(29s)
  earlier = mailbox_now(tab)
  paper = earlier.heap.letters[yellow_level].paper
  expect letter_ids(earlier) == [3, 4, 5, yellow_id, 7, 8, pink_id, 10, 11]
  expect paper.eaten * 100 / paper.edible == 51
  expect tab.texts(css(".tally")) == ["48 awake · 0 sealed · 5 stamps uncovered"]

  wait(15s)
  expect letter_ids(mailbox_now(tab)) == [3, 4, 5, yellow_id, 7, 8, 10, 11, 12]
  expect tab.texts(css(".tally")) == ["23 awake · 25 sealed · 6 stamps uncovered"]
}

test "README.md's example keeps the letter to Capt. J. Whelk" {
  set_time_limit(6m)
  tab = open_mailbox()
  tab.press("3")

  // Hurry makes this a little under two minutes for the snails.
  tab.press("h")
  wait(28s)
  cream = twin_after(0).heap.letters[5]
  tap_at(tab, cream.pose.to_mailbox(Point.from_mm(Design(cream.id).stamp())))
  expect news(tab)[0] == "The letter to Capt. J. Whelk is in your album."
  tab.press("a")
  expect tab.texts(css(".message dd"))[0] == "Capt. J. Whelk" and tab.is_visible(css(".lace"))
}

fn is_chalky(color: Color) -> Bool { color.r > 200 and color.g > 200 and color.b > 185 }

test "a dry spell seals snails in, as the tally says, and Wake brings them out" {
  set_time_limit(6m)
  (tab, twin) = (open_mailbox(), twin_after(65))
  expect tab.is_disabled("Wake")
  tab.click("Hurry")
  wait(16s)
  tab.press("h")
  look(tab)
  expect tab.texts(css(".tally")) == [tally(twin)]

  // It takes a snail a few seconds to withdraw and make its chalky ring.
  var sleepers = 0, ringed = 0
  for number, snail in twin_after(60).snails {
    if not snail.moisture.is_sealed { continue }
    radius = (Figure(number, snail).size * 520).to_int_clamped()
    ring = colors(tab, List.filled_by(6, k => snail.at.ahead(F32(k), radius)))
    sleepers += 1
    if ring.count(is_chalky) >= 2 { ringed += 1 }
  }

  expect sleepers >= 5 and ringed * 3 >= sleepers * 2

  for _ in twin.snails { tab.press("w") }
  wait(2s)

  // Every sleeper gets one drop, though a few more snails seal up while those are drinking.
  var watered = copy twin
  for snail in twin.snails {
    if snail.moisture.is_sealed { watered.flick(origin, snail.at) }
  }

  run_seconds(edit watered, 2)
  expect tab.texts(css(".tally")) == [tally(watered)]
  for number, snail in twin.snails {
    if snail.moisture.is_sealed { expect not watered.snails[number].moisture.is_sealed }
  }
}

test "Post brings a blue letter, which is still there after the GPU has been lost" {
  set_time_limit(6m)
  tab = open_mailbox()
  wait(500ms)
  tab.click("Post")
  wait(3s)
  tab.lose_gpu(missing_for: 1s)
  wait(2500ms)
  look(tab)

  var twin = twin_after(1)
  twin.send_for_post()
  run_ticks(edit twin, 220)
  paper = places(twin, at => {
    local = twin.heap.letters[7].pose.to_local(at)
    local.is_within(12 * mm, Point { x: 0, y: 35 * mm }) and twin.heap.exposed_at(at).layers == 4
  })

  // A full sunbeam warms the blue, and leaves just 10 more green than red.
  for color in colors(tab, paper) {
    expect color.b > color.r + 5 and color.g >= color.r + 10 and color.r > 150
  }
}

test "a browser with no GPU is told so" {
  expect open_tab("/").is_visible("This page needs a browser that has WebGPU.")
}
