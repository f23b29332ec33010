// The slime and damp on one surface, and what they make it cost to cross. As on paper, places are
// measured from the surface's own middle.
import ./geometry { Point }
import ./water { Amount }

// `cost` is the water that one stride takes.
pub table Ground | cost: Amount {
  fresh_slime    | 1
  damp           | 2
  stale_slime    | 6
  dry            | 12
}

// Crawling is never free, and fresh slime is the cheapest ground by far.
claim every ground: Ground { 0 < Ground.fresh_slime.cost <= ground.cost }
claim Ground.fresh_slime.cost * 10 <= Ground.dry.cost

pub const patch_size = 150

const trail_radius = 270
pub const least_fresh = 110
pub const least_stale = 30
pub const least_damp = 50

// Each list has a level for each patch, in rows from the top.
pub type Film {
  pub readonly columns: Size,
  pub readonly rows: Size,
  pub readonly slime: List<u8>,
  pub readonly damp: List<u8>,
}
  claim @slime.size == @columns * @rows and @damp.size == @columns * @rows

// Whether a place is in the patch at this column and row.
pub spec fn Film.patch_has(self, column: Int, row: Int, at: Point) -> Bool {
  (left, top) = ((2 * column - @columns) * patch_size / 2, (2 * row - @rows) * patch_size / 2)
  left <= at.x < left + patch_size and top <= at.y < top + patch_size
}

pub fn Film.new(width: Size, height: Size) -> Film {
  claim result.columns * patch_size >= width and result.rows * patch_size >= height
  claim result.slime.all(level => level == 0) and result.damp.all(level => level == 0)

  (columns, rows) = (width.ceil_div(patch_size), height.ceil_div(patch_size))
  bare = List.filled(columns * rows, u8(0))
  Film { columns, rows, slime: bare, damp: bare }
}

fn Film.from_corner(self, at: Point) -> Point {
  Point { x: at.x + @columns * patch_size / 2, y: at.y + @rows * patch_size / 2 }
}

// Past an edge, this is the nearest patch inside.
fn Film.index_at(self, at: Point) -> Int {
  claim every row in 0..@rows {
    every column in 0..@columns {
      not @patch_has(column, row, at) or result == row * @columns + column
    }
  }

  Point { x, y } = @from_corner(at)
  (y / patch_size).clamp(0, @rows - 1) * @columns + (x / patch_size).clamp(0, @columns - 1)
}

pub fn Film.is_damp(self, at: Point) -> Bool { @damp[@index_at(at)] >= least_damp }

pub fn Film.ground_at(self, at: Point) -> Ground {
  // The ground at a place is the cheapest that its own patch has enough slime or damp for.
  claim every row in 0..@rows {
    every column in 0..@columns {
      (slime_here, damp_here) = (@slime[row * @columns + column], @damp[row * @columns + column])
      not @patch_has(column, row, at) or match result {
        :fresh_slime => slime_here >= least_fresh
        :damp => slime_here < least_fresh and damp_here >= least_damp
        :stale_slime => least_stale <= slime_here < least_fresh and damp_here < least_damp
        :dry => slime_here < least_stale and damp_here < least_damp
      }
    }
  }

  slime = @slime[@index_at(at)]
  if slime >= least_fresh { return :fresh_slime }
  if @is_damp(at) { return :damp }
  if slime >= least_stale { :stale_slime } else { :dry }
}

pub type Spill = slime | water(radius: Size)

pub fn Spill.radius(self) -> Size {
  if self is :water(radius) { radius } else { trail_radius }
}

// A spill is thickest in its middle, so a trail or a wet patch narrows as it dries.
pub fn Film.spill(edit self, at: Point, spill: Spill) {
  claim @columns == old @columns and @rows == old @rows
  claim if spill is :slime { @damp == old @damp } else { @slime == old @slime }

  radius = spill.radius()
  center = @from_corner(at)
  (left, right) = patches_near(center.x, radius, @columns)
  (top, bottom) = patches_near(center.y, radius, @rows)
  edit levels = if spill is :slime { @slime } else { @damp }
  for row in top..bottom {
    for column in left..right {
      middle = Point { x: (2 * column + 1) * patch_size / 2, y: (2 * row + 1) * patch_size / 2 }
      thickness = 255 - 255 * middle.distance_squared(center) / (radius * radius)
      edit level = levels[row * @columns + column]
      if thickness > level { level = u8(thickness) }
    }
  }
}

fn patches_near(center: Int, radius: Int, count: Int) -> (Int, Int) {
  (max((center - radius) / patch_size, 0), min((center + radius) / patch_size + 1, count))
}

pub fn Film.dry(edit self) {
  // Slime and damp always fade, so no trail lasts for ever.
  claim every index, level in old @slime { @slime[index] < level or @slime[index] == 0 }
  claim every index, level in old @damp { @damp[index] < level or @damp[index] == 0 }

  for edit level in @slime { level -= min(level, 1) }
  for edit level in @damp { level -= min(level, 2) }
}
