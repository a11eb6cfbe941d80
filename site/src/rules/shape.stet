// The block that every shape is cut from, and the shapes themselves.

pub const max_side = 5
const capacity = max_side * max_side * max_side

// How many cubes lie along each edge of the block.
pub type Side = Int where 3 <= it <= max_side
pub type Coordinate = Int where 0 <= it < max_side

// A place for a cube. x runs to the east, y upward and z to the south.
pub data Cell { x: Coordinate, y: Coordinate, z: Coordinate }

// The cell at these coordinates, or none if they're outside the block.
pub fn cell_at(x: Int, y: Int, z: Int, side: Side) -> Cell? {
  if 0 <= x < side and 0 <= y < side and 0 <= z < side { Cell { x, y, z } } else { none }
}

pub fn Cell.is_inside(self, side: Side) -> Bool { @x < side and @y < side and @z < side }

// Whether two cubes share a whole face. An edge or a corner isn't enough to hold them together.
pub fn Cell.touches(self, other: Cell) -> Bool {
  // They're in one row, with nothing between them.
  claim if result {
    Int(@x == other.x) + Int(@y == other.y) + Int(@z == other.z) == 2
  }

  claim if result { -1 <= (@x + @y + @z) - (other.x + other.y + other.z) <= 1 }

  (@x - other.x).abs() + (@y - other.y).abs() + (@z - other.z).abs() == 1
}

fn Cell.index(self) -> Int { (@y * max_side + @z) * max_side + @x }

// Every cell of the block, from the bottom layer up.
pub fn all_cells(side: Side) -> List<Cell> {
  claim every cell in result { cell.is_inside(side) }
  claim every cell: Cell { result.has(cell) == cell.is_inside(side) }

  var cells = List<Cell>()
  for y in 0..side {
    for z in 0..side {
      for x in 0..side { cells.push(Cell { x, y, z }) }
    }
  }

  cells
}

// Any set of cubes, whether or not they hold together.
pub type Shape { filled: List<Bool> } where filled.size == capacity

pub fn Shape.empty() -> Shape {
  claim result.count() == 0
  claim every cell: Cell { not result.has(cell) }

  Shape { filled: List.filled(capacity, false) }
}

pub fn Shape.of(cells: [Cell]) -> Shape {
  claim every cell: Cell { result.has(cell) == cells.has(cell) }

  var shape = Shape.empty()
  for cell in cells { shape.set(cell, true) }

  shape
}

pub fn Shape.solid(side: Side) -> Shape { Shape.of(all_cells(side)) }

pub fn Shape.has(self, cell: Cell) -> Bool { @filled[cell.index()] }

pub fn Shape.count(self) -> Int { @filled.count(is_filled => is_filled) }

pub fn Shape.cubes(self) -> List<Cell> {
  claim every cell: Cell { result.has(cell) == @has(cell) }

  all_cells(max_side).filter(cell => @has(cell))
}

pub fn Shape.set(edit self, cell: Cell, is_filled: Bool) {
  claim @has(cell) == is_filled
  claim every other: Cell { other == cell or @has(other) == (old self).has(other) }
  claim @count() - Int(is_filled) == old @count() - Int(old @has(cell))

  @filled[cell.index()] = is_filled
}

pub proof fn is_just_its_cubes(a: Shape, b: Shape) {
  require every cell: Cell { a.has(cell) == b.has(cell) }

  claim identical(a, b)

  prove every i in 0..capacity { a.filled[i] == b.filled[i] } by {
    cell = Cell { x: i % max_side, y: i / (max_side * max_side), z: i / max_side % max_side }
    prove cell.index() == i and a.has(cell) == b.has(cell)
  }
}

pub proof fn counts_only_its_cubes(shape: Shape) {
  claim shape.count() == 0 or any cell: Cell { shape.has(cell) }

  if every cell: Cell { not shape.has(cell) } { is_just_its_cubes(shape, Shape.empty()) }
}
