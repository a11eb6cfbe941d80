import random
import ./shape { cell_at }

// Counts the cubes that a flood from the first one reaches. It doesn't use `touches`.
fn reached(shape: Shape, side: Side) -> Int {
  var found: List<Cell> = [shape.cubes()[0]], done = 0
  while done < found.size {
    from = copy found[done]
    done += 1
    for (dx, dy, dz) in [(1, 0, 0), (-1, 0, 0), (0, 1, 0), (0, -1, 0), (0, 0, 1), (0, 0, -1)] {
      next = cell_at(from.x + dx, from.y + dy, from.z + dz, side) else continue
      if shape.has(next) { found.push_unique(next) }
    }
  }

  found.size
}

test "a secret of any size is one piece that stands on the table" (side: Side, seed: Int, n: u8) {
  var rng = random.new(seed)
  count = 1 + Int(n) % (side * side * side)
  shape = grow(side, count, edit rng).shape
  expect shape.cubes().size == count and reached(shape, side) == count
  expect shape.cubes().any(cell => cell.y == 0)
}

test "a secret can fill the whole block" {
  var rng = random.new(1)
  expect grow(4, 64, edit rng).shape == Shape.solid(4)
}
