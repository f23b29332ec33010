// When a click or a tap closes the album or Help, the rest of a double click falls on whatever was
// behind it. That wasn't aimed at the mailbox.
import widgets/dialog

// These are in milliseconds and pixels.
const longest_gap = 500.0
const farthest = 20.0

var closing_click: PointerEvent? = none

// A dialog that remembers the click that closes it. `on.close` doesn't bring its event, and the
// dialog's own buttons don't send it. But every click ends here, after the handler that it was
// meant for and before the dialog is taken down. So if it's no longer open by now, this click
// closed it.
pub view Dialog(is_open: fn() -> Bool, on.close, children: view(), ...dialog.Dialog) {
  <dialog.Dialog on.close={on.close()} on.click={if not is_open() { note_closing(event) }} ...>
    children()
  </dialog.Dialog>
}

// A button that's pressed by a key sends a click too, but with no count.
fn note_closing(click: PointerEvent) {
  if click.click_count > 0 { @closing_click = click }
}

pub fn repeats_closing(event: PointerEvent) -> Bool {
  first = @closing_click else return false
  (across, down) = (event.client_x - first.client_x, event.client_y - first.client_y)
  event.time_stamp - first.time_stamp <= longest_gap and across.hypot(down) <= farthest
}
