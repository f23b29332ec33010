// The postman, who slides new letters in at the door, and takes away the laciest to make room.
// He's quick about it, so the paper slips under the snails and doesn't carry them off.
import json { Json }
import random { Rng }
import shading { mix, vec2 }
import ./design { Design }
import ./geometry { Point, Pose, mm }
import ./grip { within_walls }
import ./heap { Heap, Letter }
import ./mill
import ./weather { ticks_per_second }

// With this many in the box, or more, he takes one before he brings one. Only putting letters back
// can fill the box further, up to `heap.capacity`.
pub const swap_threshold = 9

const time_between_calls = 70 * ticks_per_second
const sliding_time = 2 * ticks_per_second

// This is far enough past the door to be out of sight.
const outside = vec2(-480, 0)

pub type Errand = away | collecting(id: Int, from: Pose) | delivering(id: Int, to: Pose)

// `ticks` is how long he has been on this errand.
pub type Postman { pub readonly errand: Errand = :away, ticks: Int = 0, pub readonly next_id: Int }

pub Errand is Json
pub Postman is Json

pub fn Postman.new(next_id: Int) -> Postman { Postman { next_id } }

// Makes his next call due at the next tick, unless he's already at the door.
pub fn Postman.summon(edit self) {
  if @errand == :away { @ticks = time_between_calls }
}

pub fn Postman.is_holding(self, id: Int) -> Bool {
  @errand is :collecting(held, _) | :delivering(held, _) and held == id
}

// Whether his next letter will be new to this heap.
pub spec fn Postman.is_ahead_of(self, heap: Heap) -> Bool {
  every letter in heap.letters { letter.id < @next_id }
}

pub spec fn Postman.is_collecting(self, id: Int) -> Bool {
  @errand is :collecting(held, _) and held == id
}

// Whether he has spent no longer on his errand than it takes. `Saved.is_acceptable` has to ask,
// since only this file can see his clock.
pub fn Postman.is_on_time(self) -> Bool {
  if @errand == :away { 0 <= @ticks <= time_between_calls } else { 0 <= @ticks < sliding_time }
}

// The letters that he has to leave: the one in the viewer's hand, the last one dragged, and all
// that have been put back.
pub data Spared { held: Int?, last_dragged: Int?, returned: read Set<Int> }

fn Spared.has(self, id: Int) -> Bool { id == @held or id == @last_dragged or @returned.has(id) }

// If he has to take a letter and they're all spared, his call passes. He stays away, and the wait
// for his next call starts.
pub fn Postman.tick(edit self, edit heap: Heap, edit rng: Rng, spared: Spared) {
  proved require @is_ahead_of(heap)
  claim @is_ahead_of(heap)

  // He only moves the letter that he's holding, and every letter keeps its holes and its trails.
  claim every before in (old heap).letters {
    every letter in heap.letters {
      letter.id != before.id
        or (identical(letter, Letter { ..before, pose: letter.pose })
          and (letter.pose == before.pose or (old self).is_holding(letter.id)))
    }
  }

  // Any letter that he brings has a number that he's never used.
  claim @next_id >= old @next_id
  claim every letter in heap.letters {
    letter.id >= old @next_id or any before in (old heap).letters { before.id == letter.id }
  }

  // It comes in on top, and with nine or more in the box, only as another goes out.
  claim heap.keeps_order_of(old heap)
  claim heap.letters.size <= max((old heap).letters.size, 9)

  // No letter goes missing but the one that he came for, and he doesn't come for a spared one.
  claim every before in (old heap).letters {
    (old self).is_collecting(before.id) or any letter in heap.letters { letter.id == before.id }
  }

  claim if @errand is :collecting(id, _) and spared.has(id) { (old self).is_collecting(id) }

  claim if @errand is :collecting(id, _) and not (old self).is_collecting(id) {
    any before in (old heap).letters { before.id == id }
  }

  // With nine or more and none that he may take, his call passes, and he doesn't wait at the door.
  spec is_all_spared = every letter in (old heap).letters { spared.has(letter.id) }

  claim if old @errand == :away and (old heap).letters.size >= 9 and is_all_spared {
    @errand == :away and identical(heap, old heap)
  }

  claim if @errand == :away { @ticks < time_between_calls }

  @ticks += 1
  progress = F32(@ticks) / F32(sliding_time)
  match copy @errand {
    :away => {
      if @ticks < time_between_calls { return }
      if heap.letters.size < swap_threshold {
        @deliver(edit heap, edit rng)
      } else {
        @collect(heap, spared)
      }
    }
    :collecting(id, from) => {
      heap.slide(level_of_held(heap, id), toward_door(from, progress))
      if @ticks < sliding_time { return }
      heap.remove(level_of_held(heap, id))
      prove every before in (old heap).letters {
        before.id == id or any letter in heap.letters { letter.id == before.id }
      }

      @deliver(edit heap, edit rng)
    }
    :delivering(id, to) => {
      heap.slide(level_of_held(heap, id), toward_door(to, 1 - progress))
      if @ticks == sliding_time { (@errand, @ticks) = (:away, 0) }
    }
  }
}

fn level_of_held(heap: Heap, id: Int) -> Int {
  heap.level_of(id) else panic("a letter can't be kept while he has hold of it")
}

fn toward_door(resting: Pose, progress: F32) -> Pose {
  gone = progress.powi(3)
  center = Point.from_mm(resting.center.to_mm().mix(outside, gone))
  Pose(center, angle: mix(resting.angle(), 0, gone))
}

fn Postman.collect(edit self, heap: Heap, spared: Spared) {
  @ticks = 0
  var most_eaten: F32 = -1
  for letter in heap.letters {
    if spared.has(letter.id) or letter.paper.share_eaten() <= most_eaten { continue }
    most_eaten = letter.paper.share_eaten()
    @errand = :collecting(letter.id, letter.pose)
  }
}

fn Postman.deliver(edit self, edit heap: Heap, edit rng: Rng) {
  proved require @is_ahead_of(heap)

  design = Design(@next_id)
  to = barest_place(heap, design, edit rng)
  heap.add(Letter(@next_id, toward_door(to, 1), mill.make_paper(design)))
  (@errand, @ticks) = (:delivering(@next_id, to), 0)
  @next_id += 1
}

fn barest_place(heap: Heap, design: Design, edit rng: Rng) -> Pose {
  places = List.filled_by(5, _ => {
    center = vec2(F32(rng.between(-140, 140)), F32(rng.between(-75, 75)))
    within_walls(design.size, center, F32(rng.float() - 0.5) * 0.7)
  })

  places.max_by(pose => floor_showing(heap, pose)) else places[0]
}

fn floor_showing(heap: Heap, pose: Pose) -> Int {
  probes = List.filled_by(25, k => Point { x: (k % 5 - 2) * 28 * mm, y: (k / 5 - 2) * 19 * mm })
  probes.count(probe => heap.top_at(pose.to_mailbox(probe)) is none)
}
