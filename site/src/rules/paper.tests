import ./geometry { origin }

test "layers come off from the cover down, until there's a hole" {
  var paper = Paper(4, 2, _ => Cell {})
  for layer in [Layer.cover, Layer.lining, Layer.page, Layer.back] {
    expect paper.cell_at(origin).top() == layer
    paper.rasp(origin)
  }

  paper.rasp(origin)
  expect paper.cells.map(cell => cell.layers) == [4, 4, 4, 4, 4, 4, 0, 4]
  expect paper.cell_at(origin).top() is none
  expect paper.eaten == 4
}

test "tough layers are left" {
  var paper = Paper(2, 2, _ => Cell { tough: 3 })
  for _ in 0..4 { paper.rasp(origin) }
  expect paper.cell_at(origin).top() == Layer.lining
}

test "the paper ends at its edges" {
  paper = Paper(4, 2, at => Cell { is_glued: at.x > 0 })
  expect paper.cell_at(Point { x: 199, y: 99 }).is_glued
  expect paper.cell_at(Point { x: -200, y: -100 }) == Cell {}
  expect paper.cell_at(Point { x: 200, y: 0 }) == no_paper
  expect paper.cell_at(Point { x: 0, y: -101 }) == no_paper
}

expect Cell { layers: 3, is_glued: true }.tastes_of_glue()
expect not Cell { layers: 2, is_glued: true }.tastes_of_glue()

test "each cell is made for the place where it's found" (across: i8, down: i8) {
  (columns, rows) = (each(4, 5), each(2, 3))
  at = Point { x: Int(across), y: Int(down).clamp(-100, 99) }
  paper = Paper(columns, rows, middle => Cell {
    is_glued: -50 <= at.x - middle.x < 50 and -50 <= at.y - middle.y < 50,
  })

  expect paper.cell_at(at).is_glued and paper.cells.count(cell => cell.is_glued) == 1
}

test "pressed paper unfolds as it was" (first: Cell, second: Cell, bites: u8) {
  var paper = Paper(3, 2, at => if at.x < 0 { first } else { second })
  for _ in 0..bites % 5 { paper.rasp(origin) }
  expect paper.press().unfold() == paper
}
