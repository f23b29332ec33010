// What's kept of a mailbox from one visit to the next. Trails, damp and drops are left out.
import json { Json }
import ./album { Album }
import ./design { Design }
import ./geometry { Point, Pose, mm }
import ./heap
import ./mailbox { snail_count }
import ./paper { Pressed }
import ./post { Postman }
import ./water { Moisture }
import ./weather

// No count comes near this in a lifetime, and one that's under it is safe to work with.
const largest_count = 1 << 48

pub data SavedLetter { id: Int, pose: Pose, paper: Pressed }

// `saved` is the water that slime has spared it.
pub data SavedSnail { at: Point, heading: F32, moisture: Moisture, saved: Int, food: Point? }

// `ticks` is how far the weather has got through its spell. A snail's name follows from its number.
pub data Saved {
  letters: List<SavedLetter>,
  snails: List<SavedSnail>,
  ticks: Int,
  postman: Postman,
  last_dragged: Int?,
  returned: Set<Int> = Set(),
  album: Album,
}

pub SavedLetter is Json
pub SavedSnail is Json
pub Saved is Json { is_saved = true }

// ## What makes a save acceptable

// The types check their own rules as they're read, such as that an album has at most twelve letters
// and that a snail has water. All the rest is here: that the save keeps the claims on a Mailbox,
// and has only sizes, places and numbers that the rules and the drawing can cope with.
pub fn Saved.is_acceptable(self) -> Bool {
  0 <= @ticks < weather.ticks_per_spell
    and @has_sound_postman()
    and @has_sound_letters()
    and @has_sound_snails()
    and @has_sound_album()
}

fn Saved.has_sound_postman(self) -> Bool {
  0 <= @postman.next_id < largest_count and @postman.is_on_time() and match @postman.errand {
    :away => true
    :collecting(id, _) if @returned.has(id) => false
    :collecting(id, resting) | :delivering(id, resting) =>
      @letters.any(letter => letter.id == id) and resting.center.is_on_floor()
  }
}

fn Saved.has_sound_letters(self) -> Bool {
  @letters.size <= heap.capacity
    and @letters.all(letter => {
      @was_posted(letter.id)
        and @letters.count(other => other.id == letter.id) == 1
        and not @album.has_lace(letter.id)
        and is_paper_of(letter.id, letter.paper)
        and (letter.pose.center.is_on_floor()
          or (@postman.is_holding(letter.id) and is_near_box(letter.pose.center)))
    })
    and @returned.all(id => @was_posted(id))
}

fn Saved.has_sound_snails(self) -> Bool {
  @snails.size == snail_count and @snails.all(snail => {
    snail.at.is_on_floor()
      and snail.heading.is_finite()
      and 0 <= snail.saved < largest_count
      and is_near_box(snail.food else snail.at)
  })
}

fn Saved.has_sound_album(self) -> Bool {
  @album.stamps.all(id => @was_posted(id))
    and @album.lace.all(kept => @was_posted(kept.id) and is_paper_of(kept.id, kept.paper))
}

fn Saved.was_posted(self, id: Int) -> Bool { 0 <= id < @postman.next_id }

// The postman takes letters out past the door, and a snail may have one of those in mind.
fn is_near_box(at: Point) -> Bool { at == at.kept_inside(-1000 * mm) }

fn is_paper_of(id: Int, pressed: Pressed) -> Bool {
  size = Design(id).size
  F32(pressed.columns) == size.x
    and F32(pressed.rows) == size.y
    and pressed.eaten <= paper.layer_count * pressed.cells.size
}
