import ./geometry { Pose, origin }
import ./mill

fn eat_layer_over_keepsake(edit heap: Heap) {
  for y in -14..14 {
    for x in -12..12 {
      heap.bite(Point.from_mm(Design(0).keepsake + vec2(F32(x), F32(y))))
    }
  }
}

test "a stamp counts once the lining has gone too, and only once, and after its letter leaves" {
  var heap = Heap(), album = Album(), counts = List<Int>()
  heap.add(Letter(0, Pose(origin), mill.make_paper(Design(0))))
  for _ in 0..3 {
    eat_layer_over_keepsake(edit heap)
    album.update(heap)
    counts.push(album.stamps.size)
  }

  heap.remove(0)
  album.update(heap)
  expect counts == [0, 1, 1] and album.stamps.size == 1
}
