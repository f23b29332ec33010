// The layers of one letter, as a grid of square millimeters. Places on it are measured from its own
// middle, so it doesn't know where it lies, and its holes can't be left behind.
import json { Json }
import ./geometry { Place, Point, mm }

// These go from the bottom up, so a cell that has n layers left has the first n of them.
pub type Layer = back | page | lining | cover

pub const layer_count = 4

pub type Layers = Int where 0 <= it <= layer_count

// The lowest `tough` layers of a cell are too fibrous to eat, and are what's left as lace. Glue
// soaks the cover and the lining.
pub data Cell { layers: Layers = layer_count, tough: Layers = 0, is_glued: Bool = false }

pub const no_paper = Cell { layers: 0 }

pub fn Cell.top(self) -> Layer? { Layer.all.get(@layers - 1) }

pub fn Cell.is_edible(self) -> Bool { @layers > @tough }

fn Cell.edible_layers(self) -> Int { max(@layers - @tough, 0) }

pub fn Cell.tastes_of_glue(self) -> Bool { @is_glued and @top() is some(:cover | :lining) }

// Whether it's the same cell, less any number of edible layers.
pub spec fn Cell.is_worn_from(self, before: Cell) -> Bool {
  min(before.layers, before.tough) <= @layers <= before.layers
    and @tough == before.tough
    and @is_glued == before.is_glued
}

// The cells come in rows from the top. Between them they began with `edible` layers that could be
// eaten, and have lost `eaten`.
pub type Paper {
  pub readonly columns: Size,
  pub readonly rows: Size,
  pub readonly cells: List<Cell>,
  pub readonly edible: Int,
  pub readonly eaten: Int = 0,
} where cells.size == columns * rows
  claim @eaten >= 0 and @edible == @eaten + @cells.sum(cell => cell.edible_layers())

// `cell_at` is given the middle of each cell.
pub fn Paper.new(columns: Size, rows: Size, cell_at: fn(Point) -> Cell) -> Paper {
  cells = List.filled_by(columns * rows, index => {
    (column, row) = (index % columns, index / columns)
    cell_at(Point { x: (2 * column + 1 - columns) * mm / 2, y: (2 * row + 1 - rows) * mm / 2 })
  })

  Paper { columns, rows, cells, edible: cells.sum(cell => cell.edible_layers()) }
}

pub fn Paper.share_eaten(self) -> F32 { F32(@eaten) / F32(max(@edible, 1)) }

pub fn Paper.is_half_eaten(self) -> Bool { 2 * @eaten >= @edible }

// Whether a place is in the square millimeter at this column and row.
pub spec fn Paper.square_has(self, column: Int, row: Int, at: Point) -> Bool {
  (left, top) = (column * mm - @columns * mm / 2, row * mm - @rows * mm / 2)
  left <= at.x < left + mm and top <= at.y < top + mm
}

// This is -1 off the paper.
pub spec fn Paper.exact_index(self, at: Place) -> Int {
  claim -1 <= result < @cells.size

  column = (at.x + @columns * mm / 2).floor_div(mm)
  row = (at.y + @rows * mm / 2).floor_div(mm)
  if 0 <= column < @columns and 0 <= row < @rows { row * @columns + column } else { -1 }
}

pub fn Paper.index_at(self, at: Point) -> Int? {
  claim (result else -1) == @exact_index(Place { x: at.x, y: at.y })
  claim if result is some(index) { 0 <= index < @cells.size }
  claim (result is not none)
    == (-@columns * mm <= 2 * at.x < @columns * mm and -@rows * mm <= 2 * at.y < @rows * mm)
  claim every row in 0..@rows {
    every column in 0..@columns {
      @square_has(column, row, at) == (result == row * @columns + column)
    }
  }

  (x, y) = (at.x + @columns * mm / 2, at.y + @rows * mm / 2)
  if not (0 <= x < @columns * mm and 0 <= y < @rows * mm) { return none }
  y / mm * @columns + x / mm
}

pub fn Paper.cell_at(self, at: Point) -> Cell {
  index = @index_at(at) else return no_paper
  @cells[index]
}

// Whether there's no hole or edge within this distance of a place. It tries one place in each cell,
// which may be in the cell's far corner, so it looks a little further than it's asked to.
pub fn Paper.is_whole_around(self, at: Point, distance: Int) -> Bool {
  reach = distance + 3 * mm / 2
  for y in -reach..=reach by mm {
    for x in -reach..=reach by mm {
      near = at.plus(Point { x, y })
      if near.is_within(reach, at) and @cell_at(near).layers == 0 { return false }
    }
  }

  true
}

pub spec fn Paper.is_worn_from(self, before: Paper) -> Bool {
  @columns == before.columns
    and @rows == before.rows
    and every index, cell in before.cells { @cells[index].is_worn_from(cell) }
}

// Takes the top layer off one cell, if it can be eaten.
pub fn Paper.rasp(edit self, at: Point) {
  claim @is_worn_from(old self)
  claim every index, before in old @cells {
    is_bitten = @index_at(at) == index and before.is_edible()
    @cells[index].layers == before.layers - (if is_bitten { 1 } else { 0 })
  }

  index = @index_at(at) else return
  if not @cells[index].is_edible() { return }
  @cells[index].layers -= 1
  @eaten += 1
}

// ## Pressing

// Paper that's put away, with just a byte for each cell. In base five, that byte's digits say
// whether the cell is glued, how many of its layers are tough, and how many are left.
pub data Pressed { columns: Size, rows: Size, cells: List<u8>, eaten: Size }
  where cells.size == columns * rows and cells.all(code => code < 50)

pub Pressed is Json

pub fn Paper.press(self) -> Pressed {
  claim result.unfold() == self

  cells =
    @cells.map(cell => u8((if cell.is_glued { 25 } else { 0 }) + cell.tough * 5 + cell.layers))
  Pressed { columns: @columns, rows: @rows, cells, eaten: @eaten }
}

pub fn Pressed.unfold(self) -> Paper {
  cells = @cells.map(code => Cell { layers: code % 5, tough: code / 5 % 5, is_glued: code >= 25 })
  edible = @eaten + cells.sum(cell => cell.edible_layers())
  Paper { columns: @columns, rows: @rows, cells, edible, eaten: @eaten }
}
