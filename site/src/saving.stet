// Keeps the mailbox and its album in the browser. They're one text, so that a letter on its way
// from one to the other can't be saved in both, or in neither.
import json
import ./rules/mailbox { Mailbox }
import ./rules/saved { Saved }

// This is in the area :unsent, since a browser that's killed can lose a minute of any other.
pub const mailbox_key = "mailbox"

const unread_key = "mailbox.unread"
pub const newest_tab_key = "newest-tab"

// What a crash took from :unsent is put back a moment after the page opens, unless the page has
// written there by then. A test can't crash its browser, so it stands in here to make that slow.
pub port Recovery {
  finish() within forever
}

pub data BrowserRecovery {}

// Nothing is heard if there was nothing to put back, but a request for a file waits its turn.
pub BrowserRecovery is Recovery {
  fn finish(self) -> Recovery.finish {
    _ = await Storage.get_file(mailbox_key)
    :ok
  }
}

pub type Trouble = refused | newer_tab | recovering

pub var trouble: Trouble? = none

// Each tab takes a higher number than any before it, and only the highest may save.
var tab_number = take_tab_number()

// Until this is true, what's in storage may be older than the last save.
var has_recovered = false

// What this tab last read, and what it last tried to save.
var loaded_text = Storage.get(:unsent, mailbox_key)
var last_text: Text? = none

fn newest_tab() -> Int { Storage.get(:local, newest_tab_key)?.to_int() else 0 }

// The clock puts tabs in order even if storage is too full to take their numbers.
fn take_tab_number() -> Int {
  number = max(Clock.now().ms(), newest_tab().checked_add(1) else 0)
  _ = Storage.set(:local, newest_tab_key, "{number}")
  number
}

pub fn check_for_newer_tab() {
  if newest_tab() > @tab_number { @trouble = :newer_tab }
}

pub fn wait_for_recovery() {
  _ = await Recovery.finish()
  @has_recovered = true
}

pub type Found = nothing | unreadable | mailbox(Mailbox)

// What can't be read is set aside, since the next save would erase it.
pub fn load() -> Found {
  text = @loaded_text else return :nothing
  if json.try_decode<Saved>(text) is some(saved) and Mailbox.restore(saved) is some(mailbox) {
    return :mailbox(mailbox)
  }

  _ = Storage.set(:local, unread_key, text)
  :unreadable
}

// This only finds a save that has arrived since the last load, and before this tab went its own
// way.
pub fn load_late_save() -> Found {
  check_for_newer_tab()
  if @last_text is not none or @trouble == :newer_tab { return :nothing }
  text = Storage.get(:unsent, mailbox_key)
  if text == @loaded_text { return :nothing }
  @loaded_text = text
  load()
}

pub fn save(mailbox: Mailbox) {
  check_for_newer_tab()
  if @trouble == :newer_tab { return }
  if not @has_recovered {
    @trouble = :recovering
    return
  }

  text = json.encode(mailbox.save())
  if @last_text == text and @trouble is none { return }
  is_saved =
    Storage.set(:local, newest_tab_key, "{@tab_number}") and Storage.set(:unsent, mailbox_key, text)
  @trouble = if is_saved { none } else { :refused }
  @last_text = text
}

pub view Warning() {
  <div class="saving" role="status">
    match @trouble {
      some(:refused) => <p>
        "This browser won't save, so your mailbox will only last for this visit."
      </p>
      some(:newer_tab) => <p>
        "Your mailbox is open in a newer tab, so this one has stopped saving."
      </p>
      some(:recovering) => <p>
        "Nothing is saved until this browser has finished looking for your last save."
      </p>
      none => {}
    }
  </div>
}
