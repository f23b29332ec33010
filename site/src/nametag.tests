import random
import ./rules/geometry { origin }
import ./rules/heap { Heap }
import ./rules/mailbox { snail_count }

expect Set.of(names).size == snail_count

test "the label follows a snail that runs out of water" {
  var snail = Snail(origin, 0, 100), heap = Heap(), rng = random.new(1)
  expect doing(snail) == "Sniffing for glue"
  snail.tick(edit heap, edit rng)
  expect doing(snail) == "Sealed in, waiting for rain"
}
