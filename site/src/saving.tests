import test_tabs { BrowserTab, css, wait }
import ./rules/damage { Damage, damaged }
import ./rules/helpers { after_seconds, come_back, text_of }
import ./rules/samples { on_yellow, with_full_album, with_yellow_kept, with_yellow_lace, yellow_id }
import ./rules/weather { ticks_per_second }
import ./visiting {
  come_back_to, mailbox_now, name_at, news, open_mailbox, stand_back, stored, stored_text, tally,
  tap_at, twin_after,
}

with test_tabs

const unreadable = "Your mailbox couldn't be read, so here is a new one."
const refused = "This browser won't save, so your mailbox will only last for this visit."
const outdated = "Your mailbox is open in a newer tab, so this one has stopped saving."
const recovering = "Nothing is saved until this browser has finished looking for your last save."

test "a first visit goes as ever, and is there again after a reload" {
  set_time_limit(6m)
  (tab, twin) = (open_mailbox(), twin_after(3))
  wait(2500ms)
  tab.reload()
  expect stored_text(tab) == text_of(twin)
  wait(1s)
  expect text_of(mailbox_now(tab)) == text_of(after_seconds(come_back(twin), 1))
  expect not tab.is_visible(unreadable) and tab.texts(css(".saving p")).is_empty()
  expect tab.browser_messages().is_empty()
}

test "what's saved is never ten seconds behind" {
  set_time_limit(6m)
  start = Mailbox(3)
  tab = open_mailbox(saved: text_of(start))
  for seconds in 1..=21 {
    wait(1s)
    expect stored(tab).ticks > (seconds - 10) * ticks_per_second
  }
}

test "no time passes while the viewer is away, and the snails have their names, water and seals" {
  set_time_limit(6m)
  left = after_seconds(with_yellow_lace(), 60)
  tab = open_mailbox(saved: text_of(left))
  wait(500ms)
  tab.close()
  wait(5m)

  (again, twin) = (open_mailbox(), after_seconds(come_back(after_seconds(come_back(left), 1)), 1))
  wait(500ms)
  expect again.texts(css(".tally")) == [tally(twin)]
  expect name_at(again, left.snails[0].at) == ["Agnes"]
  expect again.texts(css(".nametag p"))[0] == "Sealed in, waiting for rain"
  expect again.has_text(css(".nametag .muted"), "Water {left.snails[0].moisture.level / 10}%")
}

test "a mailbox that can't be read gives way to a first visit, and the viewer is told" {
  set_time_limit(10m)
  (tab, first_visit) = (open_mailbox(), text_of(twin_after(1)))
  for damage in [Damage.cut_in_half, :snail_missing, :in_box_and_album, :lace_twice] {
    text = damaged(damage)
    come_back_to(tab, text)
    wait(1s)
    expect tab.is_visible(unreadable) and tab.stored(:local, unread_key) == text
    expect text_of(mailbox_now(tab)) == first_visit
  }
}

test "with no room to set an unreadable save aside, the viewer still gets a first visit" {
  set_time_limit(6m)
  tab = open_mailbox()
  stand_back(tab)
  tab.store(:unsent, mailbox_key, damaged(:snail_missing))
  tab.set_storage_full(true)
  tab.reload()
  wait(1s)
  expect news(tab) == [unreadable] and tab.stored(:local, unread_key) is none
  tab.set_storage_full(false)
  expect text_of(mailbox_now(tab)) == text_of(twin_after(1))
  expect tab.stored(:local, unread_key) is none
}

test "if the browser won't save, the viewer is told for as long as that lasts, and plays on" {
  set_time_limit(6m)
  tab = open_mailbox()
  tab.set_storage_full(true)
  wait(5500ms)
  expect tab.texts(css(".saving p")) == [refused] and tab.stored(:unsent, mailbox_key) is none
  tab.set_storage_full(false)
  wait(5s)
  expect tab.texts(css(".saving p")).is_empty()
  expect text_of(mailbox_now(tab)) == text_of(twin_after(11))
}

test "once a newer tab is opened, an older one says so and never saves again" {
  set_time_limit(6m)
  older = open_mailbox()
  newer = open_mailbox()
  expect older.texts(css(".saving p")) == [outdated]
  older.press("p")
  wait(6s)
  expect newer.texts(css(".saving p")).is_empty()
  newer.close()
  last = stored_text(older)
  expect stored(older).heap.letters.size == 7
  wait(6s)
  older.reload()
  expect stored_text(older) == last
  wait(500ms)
  expect older.texts(css(".saving p")).is_empty()
}

test "a tab that slept through the opening of a newer one doesn't save over it" {
  set_time_limit(6m)
  tab = open_mailbox()
  tab.store(:local, newest_tab_key, "{Int.max_value() - 1}", is_heard: false)
  wait(6s)
  expect tab.stored(:unsent, mailbox_key) is none and tab.texts(css(".saving p")) == [outdated]
}

test "a save that arrives just after the page has opened is taken up, and a later one isn't" {
  set_time_limit(6m)
  tab = open_mailbox()
  tab.store(:unsent, mailbox_key, text_of(Mailbox(20)))
  wait(1s)
  expect mailbox_now(tab).heap.letters[0].id == 20
  tab.store(:unsent, mailbox_key, text_of(Mailbox(40)))
  wait(1s)
  expect mailbox_now(tab).heap.letters[0].id == 20
}

// ## After a crash

// The page goes on waiting until the test says that it's done.
type SlowRecovery { is_done: Bool = false }

SlowRecovery is Recovery {
  fn finish(self) -> Recovery.finish {
    if @is_done { :ok } else { :timed_out }
  }
}

// What a crash took only comes back if the page hasn't written over what it left.
fn recover(tab: BrowserTab, left: Str, last: Str) {
  if stored_text(tab) == left { tab.store(:unsent, mailbox_key, last) }
}

test "after a crash, a page that's hidden at once still gets its kept letter"
    with Recovery = SlowRecovery {} {
  set_time_limit(6m)
  (left, last) = (text_of(with_yellow_lace()), with_yellow_kept())
  tab = open_mailbox(saved: left)
  tab.hide()
  recover(tab, left, text_of(last))
  Recovery.is_done = true
  wait(500ms)
  tab.show()
  for _ in 0..2 {
    tab.press("a")
    expect tab.texts(css(".message dd")) == ["The Postmistress", "G. Nettle"]
    expect mailbox_now(tab).album == last.album and stored(tab).heap.level_of(yellow_id) is none
    tab.reload()
    wait(500ms)
  }
}

type Meanwhile = hide | reload | close | play | keep

test "whatever is done before the last save has come back, nothing takes its place"
    with Recovery = SlowRecovery {} {
  set_time_limit(15m)
  (left, last) = (text_of(with_yellow_lace()), with_full_album())
  var tab = open_mailbox(saved: left)
  match each(Meanwhile.all) {
    :hide => {
      tab.hide()
      tab.show()
    }
    :reload => tab.reload()
    :close => {
      tab.close()
      tab = open_mailbox()
    }
    :play => {
      wait(5s)
      expect tab.texts(css(".saving p")) == [recovering]
    }
    :keep => {
      tab.press("3")
      tap_at(tab, on_yellow)
      expect news(tab)
        == ["The letter to The Postmistress is in your album, but it isn't saved yet."]
    }
  }

  recover(tab, left, text_of(last))
  Recovery.is_done = true
  wait(500ms)
  expect mailbox_now(tab).album.lace == last.album.lace
  expect tab.texts(css(".saving p")).is_empty()
}

test "if no later save comes back, what was held back is saved as soon as that's known"
    with Recovery = SlowRecovery {} {
  set_time_limit(6m)
  tab = open_mailbox(saved: text_of(with_yellow_lace()))
  tab.press("3")
  tap_at(tab, on_yellow)
  expect not stored(tab).album.has_lace(yellow_id)
  Recovery.is_done = true
  wait(500ms)
  expect stored(tab).album.has_lace(yellow_id) and tab.texts(css(".saving p")).is_empty()
}

test "a last save that comes back unreadable is set aside, and the viewer is told once"
    with Recovery = SlowRecovery {} {
  set_time_limit(6m)
  (left, last) = (text_of(Mailbox(20)), damaged(:snail_missing))
  tab = open_mailbox(saved: left)
  recover(tab, left, last)
  Recovery.is_done = true
  wait(500ms)
  expect news(tab) == [unreadable] and tab.stored(:local, unread_key) == last
  expect mailbox_now(tab).heap.letters[0].id == 3
}
