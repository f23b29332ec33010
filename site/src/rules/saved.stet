// What's kept of a mailbox from one visit to the next. Trails, damp and drops are left out.
import json { Json }
import ./album { Album }
import ./design { Design }
import ./geometry { Point, Pose, mm }
import ./heap
import ./paper { Pressed }
import ./post { Postman }
import ./water { Moisture }
import ./weather

// No count comes near this in a lifetime, and one that's under it is safe to work with.
const largest_count = 1 << 48

pub data SavedLetter { id: Int, pose: Pose, paper: Pressed }

// `saved` is the water that slime has spared it.
pub data SavedSnail { at: Point, heading: F32, moisture: Moisture, saved: Int, food: Point? }

// `ticks` is how far the weather has got through its spell. A snail's name follows from its number.
pub data Saved {
  letters: List<SavedLetter>,
  snails: List<SavedSnail>,
  ticks: Int,
  postman: Postman,
  last_dragged: Int?,
  returned: Set<Int> = Set(),
  album: Album,
}

pub SavedLetter is Json
pub SavedSnail is Json
pub Saved is Json { is_saved = true }

// Whether each thing has a size, a place and numbers that the rules and the drawing can cope with.
pub fn Saved.is_in_range(self) -> Bool {
  next_id = @postman.next_id
  0 <= next_id < largest_count
    and 0 <= @ticks < weather.ticks_per_spell
    and @letters.size <= heap.capacity
    and @letters.all(letter => {
      0 <= letter.id < next_id
        and is_paper_of(letter.id, letter.paper)
        and (letter.pose.center.is_on_floor()
          or (@postman.is_holding(letter.id) and is_near_box(letter.pose.center)))
    })
    and @snails.all(snail => {
      snail.at.is_on_floor()
        and snail.heading.is_finite()
        and 0 <= snail.saved < largest_count
        and is_near_box(snail.food else snail.at)
    })
    and @returned.all(id => 0 <= id < next_id)
    and @album.stamps.all(id => 0 <= id < next_id)
    and @album.lace.all(kept => 0 <= kept.id < next_id and is_paper_of(kept.id, kept.paper))
}

// The postman takes letters out past the door, and a snail may have one of those in mind.
fn is_near_box(at: Point) -> Bool { at == at.kept_inside(-1000 * mm) }

fn is_paper_of(id: Int, pressed: Pressed) -> Bool {
  size = Design(id).size
  F32(pressed.columns) == size.x
    and F32(pressed.rows) == size.y
    and pressed.eaten <= paper.layer_count * pressed.cells.size
}
