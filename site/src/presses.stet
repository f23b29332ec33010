// A press on the mailbox, from its start to its end. The canvas calls `start`, `move`, and then
// `lift` or `cancel`. A press can also be cut short, by Keep, by the album, or by being let go
// unheard. However it goes, `turn_to` is what takes hold of a letter and lets go of it.
import browser
import shading { vec2 }
import extra/gestures
import ./double_click
import ./rules/geometry { Point, mm }
import ./rules/grip { Grip, grip_at }
import ./session
import ./viewpoint { place_of }

// A flick throws water as far as the hand would have gone in this many milliseconds.
const flick_carry: F32 = 150

// A test's pointer can only drag by the main button, and can't let go unheard, so a test stands in
// here for those.
pub port Mouse {
  button(reported: Int) pure -> Int
  buttons_down(reported: Int) pure -> Int
}

pub data RealMouse {}

pub RealMouse is Mouse {
  fn button(self, reported: Int) -> Int { reported }
  fn buttons_down(self, reported: Int) -> Int { reported }
}

pub type Tool = shift | sprinkle | keep

// What a press does when it moves. `choosing` moves the view as `panning` does, but may turn out to
// be a tap.
type Drag = nothing | panning | choosing | shifting(Grip) | sprinkling(last_drop: Point)

// Each new pointer starts one afresh. It `is_stray` if it repeats a click that closed the album or
// Help, and then it's no tap. That lasts until it has become a drag.
type Press {
  drag: Drag = :nothing,
  is_stray: Bool = false,
  flick: gestures.Flick = gestures.Flick.new(),
}

pub var tool = Tool.shift

var pointers = gestures.Pointers.new()
var press = Press {}

// Ends the drag that's under way, if any, and starts this one.
fn turn_to(drag: Drag) {
  session.let_go()
  @press.drag = drag
  if drag is :shifting(grip) { session.take_hold(grip) }
}

// A drag that starts on the bare floor has no letter to shift, so Shift sprinkles there too.
pub fn start(event: PointerEvent) {
  @pointers.press(event)
  @press = Press { is_stray: double_click.repeats_closing(event) }
  drag: Drag = match grip_at(session.mailbox.heap, place_of(event)) {
    _ if Mouse.button(event.button) != 0 or @pointers.count() > 1 => :panning
    _ if @tool == :keep => :choosing
    some(grip) if @tool == :shift => :shifting(grip)
    else => :sprinkling(place_of(event))
  }

  turn_to(drag)
}

pub fn move(event: PointerEvent) {
  at = place_of(event)
  if @pointers.count() == 0 and snail_at(at) is some(number) { viewpoint.watch(number) }
  if @press.is_stray and double_click.repeats_closing(event) { return }
  motion = @pointers.move(event) else return
  @press.is_stray = false
  @press.flick.add(motion, event.time_stamp)
  match @press.drag {
    :shifting(grip) => session.drag(grip, at)
    :sprinkling(last_drop) => @press.drag = :sprinkling(session.sprinkle(last_drop, at))
    :panning | :choosing => viewpoint.follow(motion)
    :nothing => {}
  }
}

pub fn lift(event: PointerEvent) {
  at = place_of(event)
  if @pointers.lift(event) and @press.drag != :panning and not @press.is_stray {
    tap(at)
  } else if @press.drag is :sprinkling(_) and @press.flick.speed(event.time_stamp) is some(speed) {
    carry = flick_carry * viewpoint.camera.mm_per_pixel()
    session.spray(at, vec2(F32(speed.0), F32(speed.1)) * carry)
  }

  if @pointers.count() == 0 { turn_to(:nothing) }
}

fn tap(at: Point) {
  if @tool == :keep { session.keep(at) } else { session.drip(at) }
  viewpoint.watch(snail_at(at))
}

fn snail_at(at: Point) -> Int? {
  session.mailbox.snails.find_last_where(snail => snail.at.is_within(6 * mm, at))
}

// ## Presses that are cut short

pub fn cancel(event: PointerEvent) {
  @pointers.cancel(event)
  turn_to(:nothing)
}

// This is for when the canvas is covered, and may never hear the end of what's pressed on it.
pub fn cancel_all() {
  @pointers = gestures.Pointers.new()
  turn_to(:nothing)
}

// Keep neither shifts nor sprinkles, so it ends such a drag. The other tools wait for the next
// press.
pub fn choose(tool: Tool) {
  @tool = tool
  if tool == :keep and @press.drag is :shifting(_) | :sprinkling(_) { turn_to(:choosing) }
}

// ## Presses that are let go unheard

// A button that's let go in another tab or window is never heard of. So once the page is hidden, or
// a pointer moves with no button down, whatever it pressed is sent a `pointercancel`. That's the
// canvas, which then calls `cancel`, or anything else on the page, such as the album's lace.

// What each pointer that's down has pressed, by its id.
var targets = Map<Int, EventTarget>()

// These capture their events, so that they come before any element's own handlers.
pub fn watch_for_unheard_ends() {
  window.on_pointerdown(event => remember(event), capture: true)
  window.on_pointerup(event => forget(event), capture: true)
  window.on_pointercancel(event => forget(event), capture: true)
  window.on_pointermove(event => send_cancel_if_bare(event), capture: true)
  document.on_visibilitychange(_ => send_cancels_if_hidden())
}

fn remember(event: browser.PointerEvent) {
  if event.target is some(target) { @targets[event.pointer_id] = target }
}

fn forget(event: browser.PointerEvent) { _ = @targets.swap_remove(event.pointer_id) }

fn send_cancel_if_bare(event: browser.PointerEvent) {
  if Mouse.buttons_down(event.buttons) == 0 { send_cancel(event.pointer_id) }
}

fn send_cancels_if_hidden() {
  if Window.is_visible() { return }
  for id in @targets.keys() { send_cancel(id) }
}

// A made-up event is the only way to tell extra/zoomable. It's also why the page counts as using
// browser.Navigation: `dispatch_event` could send a click to a link. This one navigates nowhere.
action send_cancel(id: Int) {
  overlap if running

  target = @targets.swap_remove(id) else return
  event = browser.PointerEvent("pointercancel", pointer_id: id, bubbles: true)
  _ = await target.dispatch_event(event)
}
