// What happens by itself: the order in which things move at each tick, and the showers.
part of mailbox

const most_drops = 150
const drying_time = 16

pub fn Mailbox.tick(edit self) {
  // Nothing but the viewer's hand can move a sealed snail, and nothing but water can wake it.
  claim every number, before in old @snails {
    not before.moisture.is_sealed or @snails[number].has_rested(before)
  }

  // No layer grows back, so every hole stays in its letter, wherever the postman takes that. A
  // layer is only lost where there's no paper over it, and in reach of a snail that was awake.
  claim every before in old @heap.letters {
    every level, letter in @heap.letters {
      letter.id != before.id
        or (letter.paper.is_worn_from(before.paper)
          and (letter.pose == before.pose or old @postman.is_holding(letter.id))
          and every index, cell in before.paper.cells {
            letter.paper.cells[index] == cell
              or any snail in old @snails { snail.can_eat(@heap, level, index) }
          })
    }
  }

  // Only the letter that the postman has come for can leave.
  claim every before in old @heap.letters {
    old @postman.is_collecting(before.id) or any letter in @heap.letters { letter.id == before.id }
  }

  // He never starts on the letter in the viewer's hand, or on the last one that was dragged.
  claim @hand == old @hand and @last_dragged == old @last_dragged
  claim if @postman.errand is :collecting(id, _) and not old @postman.is_collecting(id) {
    @hand != :holding(id) and @hand != :moving(id) and @last_dragged != id
  }

  @ticks += 1

  // Stamps are otherwise looked for once a second, which could be too late for the one he takes.
  if @postman.errand is :collecting(_, _) { @album.update(@heap) }
  spared = Spared { held: @hand.letter(), last_dragged: @last_dragged, returned: @returned }
  @postman.tick(edit @heap, edit @rng, spared)
  spec posted = @heap
  crowd.tick(edit @snails, edit @heap, edit @rng)
  spec grazed = @heap
  for edit drop in @drops {
    drop.age += 1
    if drop.age == rain.fall_time { drop.splash(edit @heap, edit @snails, edit @rng) }
  }

  if @ticks % drying_time == 0 { @heap.dry() }
  if @ticks % weather.ticks_per_second == 0 { @album.update(@heap) }
  if @ticks % 6 == 0 { @slow_tick() }

  // Splashing and drying have taken no paper, so what the snails ate is all that has gone.
  proof crowd.stays_within_reach(@heap, grazed, old @snails)
  prove crowd.is_grazed(@heap, posted, old @snails)
}

// These things need only happen ten times a second.
fn Mailbox.slow_tick(edit self) {
  claim identical(@heap, old @heap)
  claim every number, before in old @snails {
    not before.moisture.is_sealed or @snails[number].has_rested(before)
  }

  crowd.jostle(edit @snails)
  for edit drop in @drops {
    if drop.has_landed() { drop.share(edit @snails) }
  }

  @drops.retain(drop => drop.water > 0)
  if weather.is_raining(@ticks) { @shower() }
}

// A shower's wet air reaches every snail, and some of its drops blow in at the door.
fn Mailbox.shower(edit self) {
  claim identical(@heap, old @heap)
  claim every number, before in old @snails { @snails[number].has_rested(before) }

  for edit snail in @snails { _ = snail.drink(3) }
  if not @rng.chance(0.22) { return }
  blown_in = min(@rng.below(420), @rng.below(420))
  at = Point { x: (blown_in - 210) * mm, y: @rng.between(-120, 120) * mm }
  @flick(at.ahead(0.3, -70 * mm), at, water: @rng.between(120, 500))
}

pub fn Mailbox.flick(edit self, from: Point, to: Point, water: Amount = 900) {
  claim identical(@heap, old @heap) and identical(@snails, old @snails)

  if @drops.size >= most_drops { _ = @drops.remove(0) }
  @drops.push(Drop { from, at: to.kept_inside(4 * mm), water })
}

pub fn Mailbox.send_for_post(edit self) {
  claim identical(self, Mailbox { ..old self, postman: @postman })

  @postman.summon()
}
