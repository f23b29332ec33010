// A button that's let go in another tab or window is never heard of. So once the page is hidden, or
// a pointer moves with no button down, whatever it pressed is told that the press is canceled.
import browser

// A test's pointer can only drag by the main button, and can't let go unheard, so a test stands in
// here for those.
pub port Mouse {
  button(reported: Int) pure -> Int
  buttons_down(reported: Int) pure -> Int
}

pub data RealMouse {}

pub RealMouse is Mouse {
  fn button(self, reported: Int) -> Int { reported }
  fn buttons_down(self, reported: Int) -> Int { reported }
}

// What each pointer that's down has pressed, by its id.
var pressed = Map<Int, EventTarget>()

// These capture their events, so that they come before any element's own handlers.
pub fn watch() {
  window.on_pointerdown(event => remember(event), capture: true)
  window.on_pointerup(event => forget(event), capture: true)
  window.on_pointercancel(event => forget(event), capture: true)
  window.on_pointermove(event => cancel_if_bare(event), capture: true)
  document.on_visibilitychange(_ => cancel_all_if_hidden())
}

fn remember(event: browser.PointerEvent) {
  if event.target is some(target) { @pressed[event.pointer_id] = target }
}

fn forget(event: browser.PointerEvent) { _ = @pressed.swap_remove(event.pointer_id) }

fn cancel_if_bare(event: browser.PointerEvent) {
  if Mouse.buttons_down(event.buttons) == 0 { cancel(event.pointer_id) }
}

fn cancel_all_if_hidden() {
  if Window.is_visible() { return }
  for id in @pressed.keys() { cancel(id) }
}

// An event reaches extra/zoomable too, which has no other way to be told.
action cancel(id: Int) {
  overlap if running

  target = @pressed.swap_remove(id) else return
  event = browser.PointerEvent("pointercancel", pointer_id: id, bubbles: true)
  _ = await target.dispatch_event(event)
}
