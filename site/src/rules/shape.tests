expect Shape.solid(3).count() == 27 and Shape.solid(5).count() == 125
expect cell_at(3, 0, 0, 3) is none and cell_at(0, -1, 0, 3) is none

test "cubes touch by a face, and not by an edge or a corner" {
  middle = Cell { x: 1, y: 1, z: 1 }
  expect all_cells(3).count(cell => cell.touches(middle)) == 6
  expect not middle.touches(Cell { x: 2, y: 2, z: 1 })
}

test "a shape lists and counts each of its cubes once" (cells: List<Cell>) {
  shape = Shape.of(cells)
  expect Set.of(shape.cubes()) == Set.of(cells)
  expect shape.count() == Set.of(cells).size
}
