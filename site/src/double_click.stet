// When a click or a tap closes the album or Help, the rest of a double click falls on whatever was
// behind it. That wasn't aimed at the mailbox.

// These are in milliseconds and pixels.
const longest_gap = 500.0
const farthest = 20.0

var closing_click: PointerEvent? = none

// A button that's pressed by a key sends a click too, but with no count.
pub fn note_closing(click: PointerEvent) {
  if click.click_count > 0 { @closing_click = click }
}

pub fn repeats_closing(event: PointerEvent) -> Bool {
  first = @closing_click else return false
  (across, down) = (event.client_x - first.client_x, event.client_y - first.client_y)
  event.time_stamp - first.time_stamp <= longest_gap and across.hypot(down) <= farthest
}
