// The hidden stack, which is grown a cube at a time so that it can't come apart.
import random { Rng }
import ./shape { Cell, Shape, Side, all_cells }

pub type Secret { pub readonly shape: Shape, order: List<Cell> }
  // The shape is just the cubes in `order`, and none of them is there twice.
  claim every cell: Cell { @shape.has(cell) == @order.has(cell) }
  claim @shape.count() == @order.size
  // It's one piece, since each cube shares a face with one that was placed before it.
  claim every later in 1..@order.size {
    any earlier in 0..later { @order[later].touches(@order[earlier]) }
  }

internal fn grow(side: Side, count: Int, edit rng: Rng) -> Secret {
  require 1 <= count <= side * side * side
  claim result.shape.count() == count
  claim every cell: Cell {
    if result.shape.has(cell) { cell.is_inside(side) }
  }

  first = Cell { x: side / 2, y: 0, z: side / 2 }
  var shape = Shape.empty(), order: List<Cell> = [first]
  shape.set(first, true)
  var secret = Secret { shape, order }
  while secret.order.size < count {
    openings = all_cells(side).filter(cell => secret.has_room_for(cell))
    chosen = draw_by_weight(openings.map(cell => secret.appeal(cell)), edit rng)
      else panic("a block that isn't full has room beside the stack")
    secret.add(openings[chosen])
  }

  secret
}

// Stet promises that `float` gives the same numbers in every release, and doesn't promise that of
// its own `weighted`. A saved tent's stack depends on every draw.
fn draw_by_weight(weights: [F64], edit rng: Rng) -> Int? {
  claim if result is some(index) { 0 <= index < weights.size }

  target = rng.float() * weights.sum()
  var total = 0.0
  for index, weight in weights {
    total += weight
    if target < total { return index }
  }

  none
}

fn Secret.has_room_for(self, cell: Cell) -> Bool {
  not @shape.has(cell) and @order.any(placed => cell.touches(placed))
}

// A lump throws dull shadows. So a cube would rather touch just one other, and best of all the
// newest, which makes arms and arches.
fn Secret.appeal(self, cell: Cell) -> F64 {
  if @order.count(placed => cell.touches(placed)) > 1 { return 1.0 }
  if cell.touches(@order[@order.size - 1]) { 12.0 } else { 3.0 }
}

fn Secret.add(edit self, cell: Cell) {
  proved require @has_room_for(cell)

  @shape.set(cell, true)
  @order.push(cell)
}
