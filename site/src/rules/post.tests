import ./geometry { origin }
import ./paper { Cell, Paper }

fn call(edit heap: Heap, spared: Int? = none) {
  var postman = Postman(100), rng = random.new(1)
  postman.hurry()
  postman.tick(edit heap, edit rng, [spared], Set())
  while postman.errand != :away { postman.tick(edit heap, edit rng, [spared], Set()) }
}

// A row of cards. The one whose id is 4 has had two bites, and 6 has had one.
fn nine_cards() -> Heap {
  var heap = Heap()
  for id in 0..most_letters {
    heap.add(Letter(id, Pose(origin.ahead(0, id * 10 * mm)), Paper(4, 4, _ => Cell {})))
  }

  for id in [4, 4, 6] { heap.bite(origin.ahead(0, id * 10 * mm)) }
  heap
}

test "a new letter comes to rest on the floor" {
  var heap = Heap()
  call(edit heap)
  expect heap.letters.map(letter => letter.id) == [100]
  expect heap.letters[0].pose.center == heap.letters[0].pose.center.kept_inside(48 * mm)
}

test "with nine in the box, the laciest letter makes way" {
  var heap = nine_cards()
  call(edit heap)
  expect heap.letters.map(letter => letter.id) == [0, 1, 2, 3, 5, 6, 7, 8, 100]
}

test "but not if it's the one that's spared" {
  var heap = nine_cards()
  call(edit heap, spared: 4)
  expect heap.letters.map(letter => letter.id) == [0, 1, 2, 3, 4, 5, 7, 8, 100]
}
