// The page's mailbox, and each thing that can be done to it.
import shading { Vec2 }
import ./announcements
import ./rules/geometry { Point, mm }
import ./rules/grip { Grip }
import ./rules/mailbox { Mailbox }
import ./rules/sprinkler
import ./saving
import ./viewpoint

pub var mailbox = saving.first_mailbox()

// This goes up when another mailbox takes this one's place.
pub var mailbox_number = 0

// Whether Post has been pressed, for a call that's due at the next tick.
var awaits_post = false

pub live sealed_count = @mailbox.snails.count(snail => snail.moisture.is_sealed)

pub live stamp_count = @mailbox.album.stamps.size

live autosave = saving.autosave(on.due: saving.save(@mailbox), on.late_save: change_mailbox(value))

fn change_mailbox(take other: Mailbox) {
  (@mailbox, @awaits_post) = (other, false)
  viewpoint.watch(none)
  @mailbox_number += 1
}

// ## Time and the post

pub fn tick() {
  @mailbox.tick()

  // A postman who was sent for sets out at the very next tick, unless he finds nothing to take.
  has_call_passed = @awaits_post and @mailbox.postman.errand == :away
  @awaits_post = false
  if has_call_passed { announcements.report_passed_call() }
}

pub fn send_for_post() {
  @mailbox.send_for_post()
  @awaits_post = @mailbox.postman.errand == :away
}

// ## Water

pub fn drip(at: Point) { @mailbox.flick(at.ahead(1, -14 * mm), at) }

// This passes over a snail that has a drop already, so quick presses wake one after another.
pub fn wake_a_snail() {
  sleeper = @mailbox.snails.find_where(snail => {
    snail.moisture.is_sealed and not @mailbox.drops.any(drop => drop.at == snail.at)
  })

  if sleeper is some(number) { drip(@mailbox.snails[number].at) }
}

pub fn sprinkle(from: Point, to: Point) -> Point { sprinkler.sprinkle(edit @mailbox, from, to) }

pub fn spray(from: Point, throw: Vec2) { sprinkler.spray(edit @mailbox, from, throw) }

// ## Dragging

pub fn take_hold(grip: Grip) { @mailbox.take_hold(grip) }

pub fn drag(grip: Grip, to: Point) { @mailbox.drag(grip, to) }

pub fn let_go() { @mailbox.let_go() }

// ## The album

pub fn keep(at: Point) {
  kept = @mailbox.keep(at) catch why { return announcements.report_refusal(why) }
  id = kept else return
  saving.save(@mailbox)
  announcements.report_kept(id)
}

// Returns false if the box is full.
pub fn put_back(id: Int) -> Bool {
  @mailbox.put_back(id) catch _ {
    announcements.report_full_box()
    return false
  }

  saving.save(@mailbox)
  announcements.report_put_back(id)
  true
}

pub fn throw_away(id: Int) {
  @mailbox.throw_away(id)
  saving.save(@mailbox)
}

pub fn start_over() {
  change_mailbox(Mailbox.after_rain())
  saving.save(@mailbox)
}
