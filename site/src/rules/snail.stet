// One snail: it smells out some food, crawls to it and grazes, paying in water for all that it
// does.
import random { Rng }
import ./bait
import ./film { Ground }
import ./geometry { Point, Pose, gap, mm }
import ./heap { Heap, has_same_paper }
import ./mouth { is_bitten, is_mouthful, rasp }
import ./route { wall_margin }
import ./saved { SavedSnail }
import ./smell
import ./water { Amount, Moisture }

// The mouth reaches this far from the middle of the foot.
pub const reach = 6 * mm

const mouthful_cost = 1
const most_mouthfuls = 90

// These are in ticks.
const stride_time = 26
const mouthful_time = 14
const sniff_time = 40

// `stops` is what's left of the route that it has chosen.
pub type Activity = sniffing | crawling(food: Point, stops: List<Point>) | grazing(food: Point)

// `appetite` is how many more mouthfuls it wants before it looks elsewhere. `saved` is the water
// that slime has spared it, against crawling the same way over dry ground.
pub type Snail {
  pub readonly at: Point,
  pub readonly heading: F32,
  pub readonly moisture: Moisture,
  pub readonly activity: Activity = :sniffing,
  pub readonly footing: Ground = :dry,
  pub readonly saved: Int = 0,
  appetite: Int = 0,
  pause: Int = 0,
}

pub fn Snail.new(at: Point, heading: F32, water: Amount, pause: Int = 0) -> Snail {
  Snail { at, heading, moisture: Moisture(water), pause }
}

pub fn Snail.save(self) -> SavedSnail {
  SavedSnail { at: @at, heading: @heading, moisture: @moisture, saved: @saved, food: @food() }
}

// It has the same food in mind, but the trails have gone, so it feels for a new route.
pub fn Snail.restore(kept: SavedSnail, pause: Int) -> Snail {
  Snail {
    at: kept.at,
    heading: kept.heading,
    moisture: kept.moisture,
    activity: if kept.food is some(food) { :crawling(food, []) } else { :sniffing },
    saved: kept.saved,
    appetite: most_mouthfuls / 2,
    pause,
  }
}

// Whether it's where it was, has lost no water, and has only woken if it has drunk enough.
pub spec fn Snail.has_rested(self, before: Snail) -> Bool {
  has_woken = before.moisture.is_sealed and not @moisture.is_sealed
  @at == before.at
    and @moisture.level >= before.moisture.level
    and (not has_woken or @moisture.level >= water.enough_to_wake)
}

// Whether it's awake and grazing, with its mouth in reach of a cell that can be seen from above.
pub spec fn Snail.can_eat(self, heap: Heap, level: Int, index: Int) -> Bool {
  :grazing(food) = @activity else return false
  not @moisture.is_sealed
    and gap(@at, food) <= reach * reach
    and 0 <= level < heap.letters.size
    and mouth.is_in_mouth(heap, level, index, food)
}

// Whether it has done as it should when the letter at this level was let go. If it's awake and near
// that letter's glue, it makes for that by a fresh route, unless it wanted something as good.
pub spec fn Snail.has_heeded_glue(self, before: Snail, heap: Heap, level: Int) -> Bool {
  may_ignore = before.moisture.is_sealed
    or not bait.is_near_crumb(heap, level, before.at)
    or (before.food() is some(wanted)
      and heap.has_food_at(wanted)
      and (heap.exposed_at(wanted).tastes_of_glue() or heap.is_damp(wanted)))
  (may_ignore and identical(self, before))
    or (not before.moisture.is_sealed
      and @at == before.at
      and @moisture == before.moisture
      and @activity is :crawling(food, stops)
      and stops.is_empty()
      and bait.is_glue_of(heap, level, food))
}

// The stops that it has yet to make.
pub spec fn Snail.plan(self) -> [Point] {
  if @activity is :crawling(_, stops) { stops } else { [] }
}

// Whether it has made one stride, and paid for it. That's the next stride of its route, or if it
// had none left, the first of the cheapest route that it senses. It keeps the rest for later.
spec fn Snail.has_strode(self, before: Snail, heap: Heap) -> Bool {
  :crawling(food, planned) = before.activity else return false
  way = [@at] + @plan()
  (@activity is :crawling(goal, _) and goal == food)
    and @moisture.level == before.moisture.level - heap.ground_at(@at).cost
    and not @moisture.is_sealed
    and if planned.is_empty() {
      route.is_cheapest(way, heap, before.at, before.heading, food)
    } else {
      way == planned
    }
}

// Whether it's on its way to food that's still there but out of reach, and knows or senses a route
// that leads nearer.
spec fn Snail.has_way_to_go(self, heap: Heap) -> Bool {
  :crawling(food, planned) = @activity else return false
  heap.has_food_at(food)
    and gap(@at, food) > reach * reach
    and (not planned.is_empty()
      or any way in route.sense(heap, @at, @heading) { route.ends_nearer(way.stops, @at, food) })
}

// Whether it has paid for a mouthful of the food that it had in mind, which was in reach, and has
// taken that and no more.
spec fn Snail.has_grazed(self, before: Snail, heap: Heap, heap_before: Heap) -> Bool {
  :grazing(food) = before.activity else return false
  gap(before.at, food) <= reach * reach
    and @moisture.level == before.moisture.level - mouthful_cost
    and @moisture.level < before.moisture.level
    and is_mouthful(heap, heap_before, food)
    and is_bitten(heap, heap_before, food)
}

pub fn Snail.tick(edit self, edit heap: Heap, edit rng: Rng) {
  claim if old @moisture.is_sealed { identical(self, old self) and identical(heap, old heap) }
  claim @at == old @at or @moisture.level == old @moisture.level - (old heap).ground_at(@at).cost
  claim 0 < @moisture.level <= old @moisture.level

  // It only moves, or comes by a route, in the way that the brief says.
  claim (@at == old @at and (@plan().is_empty() or @activity == old @activity))
    or @has_strode(old self, old heap)

  // And when its time comes it does go on, unless it has to seal itself in.
  claim if old @pause <= 1 and not @moisture.is_sealed and (old self).has_way_to_go(old heap) {
    @has_strode(old self, old heap)
  }

  // It spends nothing on a place that has nothing to eat, and when its time comes it looks
  // elsewhere.
  claim if old @food() is some(food) and not (old heap).has_food_at(food) {
    @at == old @at
      and @moisture == old @moisture
      and (old @pause > 1 or @moisture.is_sealed or @food() != food)
  }

  // There's no free mouthful, and no last mouthful or stride as it seals itself in.
  claim has_same_paper(heap, old heap) or @has_grazed(old self, heap, old heap)
  claim if @moisture.is_sealed { @at == old @at and identical(heap, old heap) }

  // No layer grows back, and none is lost but where this snail could get at it.
  claim heap.is_worn_from(old heap)
  claim every level, letter in (old heap).letters {
    every index, cell in letter.paper.cells {
      heap.letters[level].paper.cells[index] == cell or (old self).can_eat(old heap, level, index)
    }
  }

  // When its time comes it does eat what's in reach, unless it has to seal itself in.
  claim if old @pause <= 1 and not @moisture.is_sealed and old @activity is :grazing(food) {
    not (old heap).has_food_at(food)
      or gap(old @at, food) > reach * reach
      or @has_grazed(old self, heap, old heap)
  }

  // It never gives up while it could afford the dearest stride.
  claim if @moisture.is_sealed and not old @moisture.is_sealed {
    @moisture.level - Ground.dry.cost < water.reserve
  }

  if @moisture.is_sealed { return }
  @pause -= 1
  if @pause > 0 { return }
  match replace(edit @activity, :sniffing) {
    :sniffing => @sniff(heap, edit rng)
    :crawling(food, _) | :grazing(food) if not heap.has_food_at(food) =>
      @look_beside(heap, edit rng, food)
    :crawling(food, stops) => @crawl(edit heap, food, stops)
    :grazing(food) => @graze(edit heap, edit rng, food)
  }
}

fn Snail.sniff(edit self, heap: Heap, edit rng: Rng) {
  @pause = sniff_time

  // Waiting in the open costs water too, so a snail that finds nothing seals up in the end.
  if not @moisture.spend(heap.ground_at(@at).cost) { return }
  food = smell.find_food(heap, @at, edit rng) else return
  @appetite = rng.between(40, most_mouthfuls)
  @activity = :crawling(food, [])
}

// Its food has been eaten or moved. It makes do with any that's close by, or else sniffs again.
fn Snail.look_beside(edit self, heap: Heap, edit rng: Rng, gone: Point) {
  if smell.next_mouthful(heap, gone, edit rng) is some(food) { @activity = :crawling(food, []) }
}

fn Snail.crawl(edit self, edit heap: Heap, food: Point, take stops: List<Point>) {
  if @at.is_within(reach, food) {
    @activity = :grazing(food)
    return
  }

  if stops.is_empty() {
    chosen = route.choose(route.sense(heap, @at, @heading), @at, food) else {
      // Nothing in front of it leads nearer, so it turns around.
      (@heading, @pause) = (@at.angle_to(food), stride_time)
      @activity = :crawling(food, [])
      return
    }

    // This spares the proof of `Snail.tick` a long search.
    prove route.is_cheapest(chosen.stops, heap, @at, @heading, food)
    stops = chosen.stops
  }

  if @stride(edit heap, stops.remove(0)) { @activity = :crawling(food, stops) }
}

// Returns false if the stride was too expensive, and the snail has sealed itself in.
fn Snail.stride(edit self, edit heap: Heap, to: Point) -> Bool {
  ground = heap.ground_at(to)
  if not @moisture.spend(ground.cost) { return false }
  if ground is :fresh_slime | :stale_slime { @saved += Ground.dry.cost - ground.cost }

  // The slime goes behind it, so that it can't make its own next stride cheap.
  heap.spill(@at, :slime)
  (@at, @heading, @footing) = (to, @at.angle_to(to), ground)
  @pause = stride_time - (Ground.dry.cost - ground.cost)
  true
}

fn Snail.graze(edit self, edit heap: Heap, edit rng: Rng, food: Point) {
  if not @at.is_within(reach, food) {
    @activity = :crawling(food, [])
    return
  }

  if not @moisture.spend(mouthful_cost) { return }
  rasp(edit heap, food)
  (@heading, @pause) = (@at.angle_to(food), mouthful_time)
  @appetite -= 1
  if @appetite > 0 and smell.next_mouthful(heap, food, edit rng) is some(next) {
    @activity = :grazing(next)
  }
}

// Returns how much it took.
pub fn Snail.drink(edit self, offered: Amount) -> Amount {
  claim identical(self, Snail { ..old self, moisture: @moisture })
  claim @moisture.level == old @moisture.level + result and @has_rested(old self)

  @moisture.drink(offered)
}

// A neighbor's shove costs it nothing. A sealed snail is stuck fast, and doesn't give way.
pub fn Snail.shove(edit self, angle: F32, distance: Int) {
  claim if old @moisture.is_sealed { identical(self, old self) } else { @plan().is_empty() }
  claim @moisture == old @moisture

  if @moisture.is_sealed { return }
  @at = @at.ahead(angle, distance).kept_inside(wall_margin)

  // Its route began somewhere else, so it has to feel for a new one.
  if @activity is :crawling(food, _) { @activity = :crawling(food, []) }
}

// A snail drops what it's doing for food that smells much better than what it had in mind.
pub fn Snail.tempt(edit self, heap: Heap, food: Point) {
  claim identical(self, old self) or (not @moisture.is_sealed and @plan().is_empty())
  claim @at == old @at and @moisture == old @moisture

  if @moisture.is_sealed { return }
  in_mind = @food().map(place => smell.strength(heap, @at, place)) else 0
  if smell.strength(heap, @at, food) <= in_mind * 1.2 { return }
  (@activity, @appetite) = (:crawling(food, []), most_mouthfuls)
}

// `glue` is what shows of a letter that's just been let go. It beats any dry plain food, however
// near that is.
pub fn Snail.heed_glue(edit self, heap: Heap, level: Int, glue: [Point]) {
  proved require bait.is_exposed_glue(glue, heap, level)
  claim @has_heeded_glue(old self, heap, level)

  proof bait.crumb_meets_grid(heap, level, @at)
  lure = bait.nearest(glue, @at) else return
  if @food() is some(food) and smell.is_treat(heap, food) {
    @tempt(heap, lure)
  } else if not @moisture.is_sealed {
    (@activity, @appetite) = (:crawling(lure, []), most_mouthfuls)
  }
}

pub fn Snail.food(self) -> Point? {
  match @activity {
    :crawling(food, _) | :grazing(food) => food
    :sniffing => none
  }
}

// The snail goes along with the letter that it's on, and then has to get its bearings again.
pub fn Snail.ride(edit self, from: Pose, to: Pose) {
  claim @moisture == old @moisture and @plan().is_empty()

  @at = to.to_mailbox(from.to_local(@at)).kept_inside(wall_margin)
  @heading += to.angle() - from.angle()
  (@activity, @pause) = (:sniffing, sniff_time)
}
