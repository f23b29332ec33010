// The page's state: the mailbox, the camera, and what the viewer's hand is doing to them.
import shading { Vec2 }
import widgets/toasts
import ./print/words { Words }
import ./rules/album { most_lace }
import ./rules/geometry { Point, mm }
import ./rules/grip { Grip }
import ./rules/heap { capacity }
import ./rules/mailbox { Mailbox, Refusal }
import ./rules/post { swap_threshold }
import ./rules/sprinkler
import ./saving
import ./viewpoint

pub var mailbox = saving.first_mailbox()

// This goes up when another mailbox takes this one's place.
pub var mailbox_number = 0

pub live sealed_count = @mailbox.snails.count(snail => snail.moisture.is_sealed)

pub live stamp_count = @mailbox.album.stamps.size

// The pictures that the viewer already knows of.
var announced = @mailbox.album.pictures()

// Whether Post has been pressed, for a call that's due at the next tick.
var awaits_post = false

live autosave = saving.autosave(on.due: saving.save(@mailbox), on.late_save: change_mailbox(value))

fn change_mailbox(take other: Mailbox) {
  (@mailbox, @awaits_post) = (other, false)
  viewpoint.watch(none)
  @announced = @mailbox.album.pictures()
  @mailbox_number += 1
}

task announce_new_pictures {
  restart on @stamp_count

  for picture in @mailbox.album.pictures() {
    if @announced.has(picture) { continue }
    @announced.push(picture)
    toasts.show("Your first {picture.name} stamp! It's in your album.", kind: :success)
  }
}

// Returns false if the box is full.
pub fn put_back(id: Int) -> Bool {
  @mailbox.put_back(id) catch _ {
    toasts.show("The box is full, with {capacity} letters. Keep one to make room.")
    return false
  }

  saving.save(@mailbox)
  toasts.show("The letter to {Words(id).to} is back in the box.", kind: :success)
  true
}

pub fn throw_away(id: Int) {
  @mailbox.throw_away(id)
  saving.save(@mailbox)
}

pub fn start_over() {
  change_mailbox(Mailbox.after_rain())
  saving.save(@mailbox)
}

pub fn send_for_post() {
  @mailbox.send_for_post()
  @awaits_post = @mailbox.postman.errand == :away
}

pub fn tick() {
  @mailbox.tick()

  // A postman who was sent for sets out at the very next tick, unless he finds nothing to take.
  has_call_passed = @awaits_post and @mailbox.postman.errand == :away
  @awaits_post = false
  if has_call_passed { explain_no_post() }
}

fn explain_no_post() {
  toasts.show(
    "No post. With {swap_threshold} or more in the box the postman has to take one, but he leaves "
      + "those that you've put back, are holding or dragged last."
  )
}

// This passes over a snail that has a drop already, so quick presses wake one after another.
pub fn wake_a_snail() {
  sleeper = @mailbox.snails.find_where(snail => {
    snail.moisture.is_sealed and not @mailbox.drops.any(drop => drop.at == snail.at)
  })

  if sleeper is some(number) { drip(@mailbox.snails[number].at) }
}

pub fn drip(at: Point) { @mailbox.flick(at.ahead(1, -14 * mm), at) }

pub fn keep(at: Point) {
  kept = @mailbox.keep(at) catch why { return toasts.show(explain(why)) }
  id = kept else return
  saving.save(@mailbox)
  news = "The letter to {Words(id).to} is in your album"
  match saving.stage {
    :saved(_) => toasts.show("{news}.", kind: :success)
    :recovering(_) => toasts.show("{news}, but it isn't saved yet.", kind: :warning)
    else => toasts.show("{news} for this visit, but it isn't saved.", kind: :warning)
  }
}

fn explain(why: Refusal) -> Text {
  match why {
    :postman_has_it => "The postman has hold of that letter."
    :under_half(percent, covers_ready) => {
      reason = "That letter is {percent}% eaten. It needs half before you can keep it."
      if not covers_ready { return reason }
      "{reason} A ready one is underneath. Tap where it shows, or shift the one on top."
    }
    :album_is_full => "Your album is full, with {most_lace} letters. Throw one away to make room."
  }
}

pub fn sprinkle(from: Point, to: Point) -> Point { sprinkler.sprinkle(edit @mailbox, from, to) }

pub fn spray(from: Point, throw: Vec2) { sprinkler.spray(edit @mailbox, from, throw) }

pub fn take_hold(grip: Grip) { @mailbox.take_hold(grip) }

pub fn drag(grip: Grip, to: Point) { @mailbox.drag(grip, to) }

pub fn let_go() { @mailbox.let_go() }
