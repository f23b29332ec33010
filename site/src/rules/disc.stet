// What's promised of a snail's nose: it misses no disc of food that's near enough and big enough.
// smell.stet promises that of a patch of any food, and bait.stet of a crumb of glue.
//
// This is only for claims and proofs. The searches keep their own numbers, so that a slip in one
// can't move the promise too.
//
// The two searches stay apart, since they have different jobs. A sniff is one snail's, and is made
// often, so it tries a coarse grid around that snail. A letter is seldom let go, but then tempts
// all the snails at once, so its glue is listed just once, on a fine grid over the whole floor.
import ./geometry { Point, gap, mm }

// A disc is near a snail if its edge is no farther off than this.
pub const promised_range = 35 * mm

pub spec data Disc { middle: Point, radius: Int }

pub spec fn Disc.has(self, at: Point) -> Bool { gap(at, @middle) <= @radius * @radius }

pub spec fn Disc.is_within_walls(self) -> Bool { @middle == @middle.kept_inside(@radius) }

pub spec fn Disc.is_near(self, from: Point) -> Bool {
  gap(from, @middle) <= (promised_range + @radius) * (promised_range + @radius)
}
