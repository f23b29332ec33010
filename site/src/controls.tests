import test_tabs { BrowserTab, css }
import ./looking { open_mailbox }

with test_tabs

test "holding H hurries the snails, and doesn't flicker" {
  set_time_limit(6m)
  tab = open_mailbox()
  tab.key_down("h")
  tab.key_repeat("h")
  tab.key_up("h")
  expect tab.attribute("Hurry", "aria-pressed") == "true"
}

fn switches(tab: BrowserTab) -> List<Text?> {
  Command.all.map(command => tab.attribute(css("[aria-label={command.label}]"), "aria-pressed"))
}

test "however long a key is held, the toolbar stays as its first press left it" {
  set_time_limit(6m)
  tab = open_mailbox()
  for command in Command.all {
    tab.key_down(command.keys)
    first = switches(tab)
    for _ in 0..3 {
      tab.key_repeat(command.keys)
      expect switches(tab) == first
    }

    tab.key_up(command.keys)

    // The next key wouldn't get past the album.
    if command == :album { tab.click("Close") }
  }
}
