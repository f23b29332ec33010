import ./geometry { origin }
import ./grip { Grip }
import ./helpers { run_seconds }
import ./paper { Cell, Paper }
import ./samples { uncover_stamp, with_nine_letters }

fn call(edit heap: Heap, held: Int? = none) {
  returned = Set<Int>()
  spared = Spared { held, last_dragged: none, returned }
  var postman = Postman(100), rng = random.new(1)
  postman.summon()
  postman.tick(edit heap, edit rng, spared)
  while postman.errand != :away { postman.tick(edit heap, edit rng, spared) }
}

// A row of cards. The one whose id is 4 has had two bites, and 6 has had one.
fn nine_cards() -> Heap {
  var heap = Heap()
  for id in 0..swap_threshold {
    heap.add(Letter(id, Pose(origin.ahead(0, id * 10 * mm)), Paper(4, 4, _ => Cell {})))
  }

  for id in [4, 4, 6] { heap.bite(origin.ahead(0, id * 10 * mm)) }
  heap
}

test "a new letter comes to rest on the floor" {
  var heap = Heap()
  call(edit heap)
  expect heap.letters.map(letter => letter.id) == [100]
  expect heap.letters[0].pose.center == heap.letters[0].pose.center.kept_inside(48 * mm)
}

test "with nine in the box, the laciest letter makes way" {
  var heap = nine_cards()
  call(edit heap)
  expect heap.letters.map(letter => letter.id) == [0, 1, 2, 3, 5, 6, 7, 8, 100]
}

test "but not if it's the one that's spared" {
  var heap = nine_cards()
  call(edit heap, held: 4)
  expect heap.letters.map(letter => letter.id) == [0, 1, 2, 3, 4, 5, 7, 8, 100]
}

// ## In a whole mailbox

test "the postman leaves the laciest letter if it's the last one that was dragged" {
  var mailbox = with_nine_letters()
  laciest =
    copy mailbox.heap.letters.max_by(letter => letter.paper.share_eaten()) else panic("empty")
  is_dragged = each(false, true)
  if is_dragged {
    mailbox.drag(Grip { id: laciest.id, local: origin }, laciest.pose.center)
  }

  mailbox.let_go()
  mailbox.send_for_post()
  run_seconds(edit mailbox, 5)
  expect (mailbox.heap.level_of(laciest.id) is not none) == is_dragged
}

fn middle_grip(letter: Letter) -> Grip { Grip { id: letter.id, local: origin } }

// The letters are ranked from the most eaten.
test "the postman takes the most eaten letter that's neither in the hand nor the last dragged" {
  set_time_limit(3m)
  var mailbox = with_nine_letters()
  ranked = copy mailbox.heap.letters.sorted_by(letter => -letter.paper.share_eaten())
  (dragged, held, is_let_go) = (each(0..3), each(0..3), each(false, true))
  mailbox.drag(middle_grip(ranked[dragged]), ranked[dragged].pose.center.ahead(0, mm))
  mailbox.let_go()
  mailbox.take_hold(middle_grip(ranked[held]))
  if is_let_go { mailbox.let_go() }
  mailbox.send_for_post()
  run_seconds(edit mailbox, 3)

  taken = [0, 1, 2].first_where(rank => rank != dragged and (is_let_go or rank != held))
  for rank, letter in ranked {
    expect (mailbox.heap.level_of(letter.id) is none) == (rank == taken)
  }
}

test "once the postman has started pulling, it's too late to take hold" {
  var mailbox = with_nine_letters()
  mailbox.send_for_post()
  mailbox.tick()
  :collecting(id, _) = copy mailbox.postman.errand else panic("he hasn't come")
  mailbox.take_hold(Grip { id, local: origin })
  mailbox.drag(Grip { id, local: origin }, origin)
  run_seconds(edit mailbox, 2)
  expect mailbox.heap.level_of(id) is none

  before = copy mailbox.snails
  mailbox.let_go()
  expect mailbox.snails == before
}

test "a stamp that's uncovered just as the postman goes out of the door still counts" {
  var mailbox = with_nine_letters()
  mailbox.send_for_post()
  run_seconds(edit mailbox, 2)
  :collecting(id, _) = copy mailbox.postman.errand else panic("he isn't collecting")
  expect not mailbox.album.stamps.has(id)
  uncover_stamp(edit mailbox, id)
  mailbox.tick()
  expect mailbox.heap.level_of(id) is none and mailbox.album.stamps.has(id)
}
