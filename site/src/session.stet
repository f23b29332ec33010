// The page's state: the mailbox, the camera, and what the viewer's hand is doing to them.
import shading { vec2 }
import storage
import extra/gestures
import widgets/toasts
import ./double_click
import ./print/words { Words }
import ./rules/album { most_lace }
import ./rules/geometry { Point, mm }
import ./rules/grip { Grip, grip_at }
import ./rules/heap { capacity }
import ./rules/mailbox { Mailbox, Refusal }
import ./rules/post { swap_threshold }
import ./rules/sprinkler { spray, sprinkle }
import ./saving
import ./viewpoint { place_of }

// A flick throws water as far as the hand would have gone in this many milliseconds.
const flick_carry: F32 = 150

pub type Tool = shift | sprinkle | keep

// `choosing` moves the view as `panning` does, but may turn out to be a tap.
type Drag = nothing | panning | choosing | shifting(Grip) | sprinkling(last_drop: Point)

var found = saving.load()
pub var mailbox = if @found is :mailbox(saved) { saved } else { Mailbox.after_rain() }

// This goes up when another mailbox takes this one's place.
pub var mailbox_number = 0

pub var tool = Tool.shift
pub var is_album_open = false

pub live sealed_count = @mailbox.snails.count(snail => snail.moisture.is_sealed)

pub live stamp_count = @mailbox.album.stamps.size

// The pictures that the viewer already knows of.
var announced = @mailbox.album.pictures()

// Whether Post has been pressed, for a call that's due at the next tick.
var awaits_post = false

var pointers = gestures.Pointers.new()
var flick = gestures.Flick.new()
var drag = Drag.nothing

// Whether this press repeats a click that closed the album or Help, and hasn't become a drag.
var is_stray = false

task finish_loading {
  if replace(edit @found, :nothing) is :unreadable { report_unreadable() }
  await saving.wait_for_recovery()
  take_late_save()
  if saving.trouble == :recovering { saving.save(@mailbox) }
}

fn report_unreadable() {
  toasts.show("Your mailbox couldn't be read, so here is a new one.", kind: :warning, duration: 0s)
}

fn change_mailbox(take other: Mailbox) {
  (@mailbox, @awaits_post) = (other, false)
  viewpoint.watch(none)
  @announced = @mailbox.album.pictures()
  @mailbox_number += 1
}

task announce_new_pictures {
  restart on @stamp_count

  for picture in @mailbox.album.pictures() {
    if @announced.has(picture) { continue }
    @announced.push(picture)
    toasts.show("Your first {picture.name} stamp! It's in your album.", kind: :success)
  }
}

task save_often {
  loop {
    await sleep(5s)
    saving.save(@mailbox)
  }
}

task save_on_leaving {
  loop {
    await Window.wait_for(["visibilitychange", "pagehide"])
    saving.save(@mailbox)
  }
}

live newer_tabs =
  storage.watch(saving.newest_tab_key, on.outside_change: saving.check_for_newer_tab())

// The last save may arrive just after the page has opened, from an older tab or after a crash.
live late_saves = storage.watch(saving.mailbox_key, on.outside_change: take_late_save())

fn take_late_save() {
  match saving.load_late_save() {
    :mailbox(saved) => change_mailbox(saved)
    :unreadable => {
      change_mailbox(Mailbox.after_rain())
      report_unreadable()
    }
    :nothing => {}
  }
}

fn snail_at(at: Point) -> Int? {
  @mailbox.snails.find_last_where(snail => snail.at.is_within(6 * mm, at))
}

pub fn pick_up(tool: Tool) {
  @tool = tool
  if tool == :keep and @drag is :shifting(_) | :sprinkling(_) {
    @mailbox.let_go()
    @drag = :choosing
  }
}

// The canvas may never hear the end of a press that's under the album, so that's forgotten.
pub fn open_album() {
  @pointers = gestures.Pointers.new()
  end_drag()
  @is_album_open = true
}

pub fn close_album() { @is_album_open = false }

pub fn put_back(id: Int) {
  @mailbox.put_back(id) catch _ {
    return toasts.show("The box is full, with {capacity} letters. Keep one to make room.")
  }

  saving.save(@mailbox)
  close_album()
  toasts.show("The letter to {Words(id).to} is back in the box.", kind: :success)
}

pub fn throw_away(id: Int) {
  @mailbox.throw_away(id)
  saving.save(@mailbox)
}

pub fn start_over() {
  change_mailbox(Mailbox.after_rain())
  saving.save(@mailbox)
}

pub fn send_for_post() {
  @mailbox.send_for_post()
  @awaits_post = @mailbox.postman.errand == :away
}

pub fn tick() {
  @mailbox.tick()

  // A postman who was sent for sets out at the very next tick, unless he finds nothing to take.
  has_call_passed = @awaits_post and @mailbox.postman.errand == :away
  @awaits_post = false
  if has_call_passed { explain_no_post() }
}

fn explain_no_post() {
  toasts.show(
    "No post. With {swap_threshold} or more in the box the postman has to take one, but he leaves "
      + "those that you've put back, are holding or dragged last."
  )
}

// This passes over a snail that has a drop already, so quick presses wake one after another.
pub fn wake_a_snail() {
  sleeper = @mailbox.snails.find_where(snail => {
    snail.moisture.is_sealed and not @mailbox.drops.any(drop => drop.at == snail.at)
  })

  if sleeper is some(number) { drip(@mailbox.snails[number].at) }
}

fn drip(at: Point) { @mailbox.flick(at.ahead(1, -14 * mm), at) }

fn keep(at: Point) {
  kept = @mailbox.keep(at) catch why { return toasts.show(explain(why)) }
  id = kept else return
  saving.save(@mailbox)
  news = "The letter to {Words(id).to} is in your album"
  match saving.trouble {
    none => toasts.show("{news}.", kind: :success)
    some(:recovering) => toasts.show("{news}, but it isn't saved yet.", kind: :warning)
    else => toasts.show("{news} for this visit, but it isn't saved.", kind: :warning)
  }
}

fn explain(why: Refusal) -> Text {
  match why {
    :postman_has_it => "The postman has hold of that letter."
    :under_half(percent, covers_ready) => {
      reason = "That letter is {percent}% eaten. It needs half before you can keep it."
      if not covers_ready { return reason }
      "{reason} A ready one is underneath. Tap where it shows, or shift the one on top."
    }
    :album_is_full => "Your album is full, with {most_lace} letters. Throw one away to make room."
  }
}

// A drag that starts on the bare floor has no letter to shift, so Shift sprinkles there too.
pub fn press(event: PointerEvent) {
  @pointers.press(event)
  @is_stray = double_click.repeats_closing(event)
  @flick = gestures.Flick.new()
  @mailbox.let_go()
  @drag = match grip_at(@mailbox.heap, place_of(event)) {
    _ if event.button != 0 or @pointers.count() > 1 => :panning
    _ if @tool == :keep => :choosing
    some(grip) if @tool == :shift => :shifting(grip)
    else => :sprinkling(place_of(event))
  }

  if @drag is :shifting(grip) { @mailbox.take_hold(grip) }
}

pub fn move(event: PointerEvent) {
  if @pointers.count() == 0 and snail_at(place_of(event)) is some(number) {
    viewpoint.watch(number)
  }

  if @is_stray and double_click.repeats_closing(event) { return }
  motion = @pointers.move(event) else return
  @is_stray = false
  @flick.add(motion, event.time_stamp)
  match @drag {
    :shifting(grip) => @mailbox.drag(grip, place_of(event))
    :sprinkling(last_drop) =>
      @drag = :sprinkling(sprinkle(edit @mailbox, last_drop, place_of(event)))
    :panning | :choosing => viewpoint.follow(motion)
    :nothing => return
  }
}

pub fn lift(event: PointerEvent) {
  at = place_of(event)
  if @pointers.lift(event) and @drag != :panning and not @is_stray {
    if @tool == :keep { keep(at) } else { drip(at) }
    viewpoint.watch(snail_at(at))
  } else if @drag is :sprinkling(_) and @flick.speed(event.time_stamp) is some((across, down)) {
    spray(
      edit @mailbox,
      at,
      vec2(F32(across), F32(down)) * (flick_carry * viewpoint.camera.mm_per_pixel()),
    )
  }

  if @pointers.count() == 0 { end_drag() }
}

pub fn cancel(event: PointerEvent) {
  @pointers.cancel(event)
  end_drag()
}

fn end_drag() {
  @mailbox.let_go()
  @drag = :nothing
}
