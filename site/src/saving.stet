// Keeps the mailbox and its album in the browser. They're one text, so that a letter on its way
// from one to the other can't be saved in both, or in neither.
import json
import storage
import widgets/toasts
import ./rules/mailbox { Mailbox }
import ./rules/saved { Saved }

// This is in the area :unsent, since a browser that's killed can lose a minute of any other.
pub const mailbox_key = "mailbox"

const unread_key = "mailbox.unread"
pub const newest_tab_key = "newest-tab"

// What a crash took from :unsent is put back a moment after the page opens, unless the page has
// written there by then. A test can't crash its browser, so it stands in here to make that slow.
pub port Recovery {
  finish() within forever
}

pub data BrowserRecovery {}

// Nothing is heard if there was nothing to put back, but a request for a file waits its turn.
pub BrowserRecovery is Recovery {
  fn finish(self) -> Recovery.finish {
    _ = await Storage.get_file(mailbox_key)
    :ok
  }
}

// A tab goes through these in order, except that it may go back and forth between `saved` and
// `refused`, and may be `outdated` at any time.
pub type Stage =
  // The page is starting, with what it found in storage.
  | opening(Found)
  // What's in storage may be older than the last save, so nothing is written over it.
  | recovering(is_save_owed: Bool)
  // It may save, but hasn't tried. This is the last stage at which a late save is taken up.
  | ready
  // It has gone its own way, and this is what it last wrote.
  | saved(text: Text)
  // It has gone its own way, but the browser wouldn't take its last save.
  | refused
  // A newer tab has been opened, so this one never saves again.
  | outdated

pub type Found = nothing | unreadable | mailbox(Mailbox)

// Each tab takes a higher number than any before it, and only the highest may save.
var tab_number = take_tab_number()

// A late save is known by its differing from this.
var loaded_text = Storage.get(:unsent, mailbox_key)

pub var stage = Stage.opening(load())

pub fn first_mailbox() -> Mailbox {
  if @stage is :opening(:mailbox(saved)) { saved } else { Mailbox.after_rain() }
}

// Takes the tab through its stages. Its owner has the mailbox, so it answers `on.due` by calling
// `save`, and `on.late_save` by playing on with that mailbox instead.
pub helper autosave(on.due, on.late_save: Mailbox) {
  task recover {
    if @stage is :opening(:unreadable) { report_unreadable() }
    @stage = :recovering(false)
    _ = await Recovery.finish()
    :recovering(is_save_owed) = copy @stage else return
    @stage = :ready
    take_late_save()
    if is_save_owed { on.due() }
  }

  task save_often {
    loop {
      await sleep(5s)
      on.due()
    }
  }

  task save_on_leaving {
    loop {
      await Window.wait_for(["visibilitychange", "pagehide"])
      on.due()
    }
  }

  live newer_tabs = storage.watch(newest_tab_key, on.outside_change: check_for_newer_tab())
  live late_saves = storage.watch(mailbox_key, on.outside_change: take_late_save())

  // The last save may arrive just after the page has opened, from an older tab or after a crash.
  fn take_late_save() {
    match load_late_save() {
      :mailbox(saved) => on.late_save(saved)
      :unreadable => {
        on.late_save(Mailbox.after_rain())
        report_unreadable()
      }
      :nothing => {}
    }
  }
}

pub fn save(mailbox: Mailbox) {
  check_for_newer_tab()
  match @stage {
    :opening(_) | :recovering(_) => @stage = :recovering(true)
    :ready | :saved(_) | :refused => write(json.encode(mailbox.save()))
    :outdated => {}
  }
}

fn write(take text: Text) {
  if @stage is :saved(last) and last == text { return }
  is_saved =
    Storage.set(:local, newest_tab_key, "{@tab_number}") and Storage.set(:unsent, mailbox_key, text)
  @stage = if is_saved { :saved(text) } else { :refused }
}

// ## Loading

// What can't be read is set aside, since the next save would erase it.
fn load() -> Found {
  text = @loaded_text else return :nothing
  if json.try_decode<Saved>(text) is some(saved) and Mailbox.restore(saved) is some(mailbox) {
    return :mailbox(mailbox)
  }

  _ = Storage.set(:local, unread_key, text)
  :unreadable
}

fn load_late_save() -> Found {
  check_for_newer_tab()
  if @stage is :saved(_) | :refused | :outdated { return :nothing }
  text = Storage.get(:unsent, mailbox_key)
  if text == @loaded_text { return :nothing }
  @loaded_text = text
  load()
}

// ## Other tabs

fn newest_tab() -> Int { Storage.get(:local, newest_tab_key)?.to_int() else 0 }

// The clock puts tabs in order even if storage is too full to take their numbers.
fn take_tab_number() -> Int {
  number = max(Clock.now().ms(), newest_tab().checked_add(1) else 0)
  _ = Storage.set(:local, newest_tab_key, "{number}")
  number
}

fn check_for_newer_tab() {
  if newest_tab() > @tab_number { @stage = :outdated }
}

// ## What the viewer is told

fn report_unreadable() {
  toasts.show("Your mailbox couldn't be read, so here is a new one.", kind: :warning, duration: 0s)
}

pub view Warning() {
  <div class="saving" role="status">
    match @stage {
      :refused => <p>"This browser won't save, so your mailbox will only last for this visit."</p>
      :outdated => <p>"Your mailbox is open in a newer tab, so this one has stopped saving."</p>
      :recovering(true) => <p>
        "Nothing is saved until this browser has finished looking for your last save."
      </p>
      :opening(_) | :recovering(false) | :ready | :saved(_) => {}
    }
  </div>
}
