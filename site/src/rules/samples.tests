// The mailboxes that tests start from, and the ways to prepare one.
import shading { vec2 }
import ./album { Album }
import ./design { Design }
import ./geometry { Point, Pose, mm, origin }
import ./heap { Letter }
import ./helpers { run_seconds }
import ./mailbox { Mailbox, bite, lay_on_top, seat_two_snails, with_no_letters }
import ./mill
import ./paper { Cell, Paper }
import ./post
import ./saved { Saved }

// ## A first visit

// The pink letter has a green lining, and lies on top. The yellow one is at the lower right.
pub const pink_id = 9
pub const pink_level = 6
pub const yellow_id = 6
pub const yellow_level = 3

// The yellow letter can be tapped here.
pub const on_yellow = Point { x: 130 * mm, y: 60 * mm }

// The yellow letter is 60% eaten, and lies partly under the pink one. Snail 0 is sealed in on it,
// and snail 1 is awake there.
pub fn with_yellow_lace() -> Mailbox {
  var mailbox = Mailbox.after_rain()
  graze_until(edit mailbox, yellow_id, 60)
  seat_two_snails(
    edit mailbox,
    Point { x: 160 * mm, y: 96 * mm },
    Point { x: 100 * mm, y: 98 * mm },
  )
  mailbox
}

// The blue letter from Cousin Mabel is 38% eaten, and lies over most of the yellow one.
pub fn with_blue_over_yellow() -> Mailbox {
  var mailbox = with_yellow_lace()
  pose = Pose(Point { x: 100 * mm, y: 36 * mm })
  lay_on_top(edit mailbox, Letter(10, pose, mill.make_paper(Design(10))))
  graze_until(edit mailbox, 10, 38)
  mailbox
}

// The yellow letter is in the album. Snail 0 is sealed in at the middle of the box, and snail 1 is
// awake beside it.
pub fn with_yellow_kept() -> Mailbox {
  var mailbox = with_yellow_lace()
  expect mailbox.keep(on_yellow) == yellow_id
  seat_two_snails(edit mailbox, origin, Point { x: 20 * mm, y: 10 * mm })
  mailbox
}

// ## Nine letters or more

// This takes six seconds, and brings a first visit's seven letters up to nine.
pub fn after_two_posts(take mailbox: Mailbox) -> Mailbox {
  for _ in 0..2 {
    mailbox.send_for_post()
    run_seconds(edit mailbox, 3)
  }

  mailbox
}

// The postman has to take one of these before he can bring another.
pub fn with_nine_letters() -> Mailbox {
  mailbox = after_two_posts(Mailbox(3))
  expect mailbox.heap.letters.size == post.swap_threshold
  mailbox
}

// There are nine letters, and the postman has just come for the yellow one.
pub fn with_postman_at_door() -> Mailbox {
  var mailbox = after_two_posts(with_yellow_lace())
  mailbox.send_for_post()
  mailbox
}

// Twelve letters have been kept, the last of them number 20. The box has just two: 21 is 60% eaten
// and 22 is 30% eaten.
pub fn with_full_album() -> Mailbox {
  var album = Album(), saved = Mailbox(21).save()
  for id in 9..=20 {
    var earlier = Mailbox(u16(id - 6))
    graze_until(edit earlier, id, 50 + id)
    album.add(earlier.heap.letters[6])
  }

  album.update(Mailbox.after_rain().heap)
  saved.letters.truncate(2)
  var mailbox = Mailbox.restore(Saved { ..saved, album }) else panic("it's sound")
  graze_until(edit mailbox, 21, 60)
  graze_until(edit mailbox, 22, 30)
  mailbox
}

// The box has twelve letters, of which the top ten have been put back. The album has 10 and 9.
pub fn with_twelve_letters() -> Mailbox {
  var mailbox = with_full_album()
  for id in reverse 11..=20 { mailbox.put_back(id) }
  mailbox
}

// The box has nine letters, all put back, with 12 on top.
pub fn with_nine_put_back() -> Mailbox {
  emptied = Saved { ..with_full_album().save(), letters: [] }
  var mailbox = Mailbox.restore(emptied) else panic("it's sound")
  for id in reverse 12..=20 { mailbox.put_back(id) }
  mailbox
}

// ## Cards, whose mouthfuls are easy to count

// A card that began with 1,000 edible mouthfuls, and has lost this many.
pub fn card(id: Int, at: Point, eaten: Int) -> Letter {
  var paper = Paper(25, 10, _ => Cell {})
  for bite in 0..eaten {
    paper.rasp(Point { x: (bite / 4 % 25 - 12) * mm, y: (bite / 100 - 5) * mm })
  }

  expect paper.edible == 1000 and paper.eaten == eaten
  Letter(id, Pose(at), paper)
}

pub fn in_row(id: Int) -> Point { Point { x: (id * 26 - 180) * mm, y: 0 } }

pub fn row_of_cards(eaten: [Int]) -> Mailbox {
  var mailbox = with_no_letters()
  for id, count in eaten { lay_on_top(edit mailbox, card(id, in_row(id), count)) }
  mailbox
}

// ## Eating on the snails' behalf

// Takes one mouthful from each cell in turn that can be seen, but spares the tucked-in stamp.
pub fn graze_until(edit mailbox: Mailbox, id: Int, percent: Int) {
  level = mailbox.heap.level_of(id) else panic("it has gone")
  letter = copy mailbox.heap.letters[level]
  for y in -54..54 {
    for x in -89..89 {
      local = Point { x: x * mm + 50, y: y * mm + 50 }
      if design.distance_to_stamp(local.to_mm(), Design(id).keepsake) < 1 { continue }
      at = letter.pose.to_mailbox(local)
      for _ in 0..4 {
        if mailbox.heap.letters[level].paper.eaten * 100 >= letter.paper.edible * percent { return }
        if mailbox.heap.top_at(at) == level { bite(edit mailbox, at) }
      }
    }
  }

  panic("too much of it is covered")
}

// Eats down to a letter's tucked-in stamp, and through whatever lies over that.
pub fn uncover_stamp(edit mailbox: Mailbox, id: Int) {
  pose = mailbox.heap.letters[mailbox.heap.level_of(id) else panic("it has gone")].pose
  for y in -14..14 {
    for x in -12..12 {
      at = pose.to_mailbox(Point.from_mm(Design(id).keepsake + vec2(F32(x), F32(y))))
      for _ in 0..2 { bite(edit mailbox, at) }
    }
  }
}
