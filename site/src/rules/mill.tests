import ./geometry { Point }

test "a letter that's eaten bare is lace, with plenty of both holes and threads" {
  paper = make_paper(Design(each(0..6)))
  holes = paper.cells.count(cell => cell.tough == 0)
  threads = paper.cells.count(cell => cell.tough >= 3)
  expect holes * 10 > paper.cells.size and threads * 5 > paper.cells.size
}

test "a keepsake lies under glue, and can be uncovered but not eaten" {
  design = Design(each(0..3))
  cell = make_paper(design).cell_at(Point.from_mm(design.keepsake))
  expect cell == Cell { layers: 4, tough: 2, is_glued: true }
}

test "glue surrounds a stamp, and the stamp itself is spared" {
  design = Design(0)
  paper = make_paper(design)
  expect paper.cell_at(Point.from_mm(design.stamp() + vec2(13, 0))).tastes_of_glue()
  expect not paper.cell_at(Point.from_mm(design.stamp())).is_edible()
}

test "glue runs along a flap" {
  design = Design(1)
  paper = make_paper(design)
  expect paper.cell_at(Point.from_mm(design.flap_tip())).tastes_of_glue()
  expect not paper.cell_at(Point.from_mm(design.flap_tip() + vec2(0, 9))).tastes_of_glue()
}
