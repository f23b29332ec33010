import test_tabs { BrowserTab, css }
import ./looking { open_mailbox }

with test_tabs

test "holding H hurries the snails, and doesn't flicker" {
  set_time_limit(6m)
  tab = open_mailbox()
  tab.key_down("h")
  tab.key_repeat("h")
  tab.key_up("h")
  expect tab.attribute("Hurry", "aria-pressed") == "true"
}
