// What the counted shadows have proved about each cube of the block, and what each other hook would
// settle.
import ./hooks { Hook }
import ./puzzle { Puzzle }
import ./shadows { Patch, lit_cells }
import ./shape { Cell, Shape, all_cells }

pub table Mark | label: Str {
  ruled_out    | "ruled out"
  sure         | "sure"
  in_doubt     | "in doubt"
}

// The rest of the block is ruled out.
pub type Clues { pub readonly sure: Shape, pub readonly in_doubt: Shape, forecasts: List<Shape?> }

pub fn Clues.mark_of(self, cell: Cell) -> Mark {
  if @sure.has(cell) { :sure } else if @in_doubt.has(cell) { :in_doubt } else { :ruled_out }
}

// The cubes in doubt that this hook is certain to settle, or none if it has been counted.
pub fn Clues.forecast(self, hook: Hook) -> Shape? { @forecasts[Int(hook)] }

internal fn Clues.new(puzzle: Puzzle, counted: [Hook]) -> Clues {
  block = all_cells(puzzle.level.side)
  ruled_out = ruled_out_by(puzzle, counted)

  // A counted beam that has a cube left in it is dark, or it would have ruled that cube out.
  needed = counted.map(hook => lone_cells(puzzle.patches(hook), ruled_out))
  sure = Shape.of(block.filter(cell => needed.any(cells => cells.has(cell))))
  in_doubt = Shape.of(block.filter(cell => not ruled_out.has(cell) and not sure.has(cell)))

  // A new beam with one cube left in it either rules that cube out or makes it sure.
  forecasts = Hook.all.map(hook => {
    if counted.has(hook) {
      none
    } else {
      lone = lone_cells(puzzle.patches(hook), ruled_out)
      some(Shape.of(block.filter(cell => in_doubt.has(cell) and lone.has(cell))))
    }
  })

  Clues { sure, in_doubt, forecasts }
}

// This is all that the clues learn of the hidden stack.
fn ruled_out_by(puzzle: Puzzle, counted: [Hook]) -> Shape {
  lit = counted.map(hook => lit_cells(puzzle.patches(hook), puzzle.secret.shape))
  Shape.of(all_cells(shape.max_side).filter(cell => lit.any(cells => cells.has(cell))))
}

// The cells that have a beam to themselves, once those that are ruled out have gone.
fn lone_cells(patches: [Patch], ruled_out: Shape) -> Shape {
  var lone = Shape.empty()
  for patch in patches {
    first = patch.cells.first_where(cell => not ruled_out.has(cell)) else continue
    if patch.cells.all(cell => cell == first or ruled_out.has(cell)) { lone.set(first, true) }
  }

  lone
}
