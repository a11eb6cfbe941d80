// What the counted shadows have proved about each cube of the block, and what each other hook would
// settle.
import ./hooks { Hook }
import ./puzzle { Puzzle }
import ./shadows { Patch, is_same_shadow, lit_cells }
import ./shape { Cell, Shape, all_cells }

pub table Mark | label: Str {
  ruled_out    | "ruled out"
  sure         | "sure"
  in_doubt     | "in doubt"
}

// The rest of the block is ruled out.
pub type Clues { pub readonly sure: Shape, pub readonly in_doubt: Shape, forecasts: List<Shape?> }
  claim @forecasts.size == Hook.all.size
  // The tally counts no cube twice.
  claim every cell: Cell { not (@sure.has(cell) and @in_doubt.has(cell)) }

pub fn Clues.mark_of(self, cell: Cell) -> Mark {
  if @sure.has(cell) { :sure } else if @in_doubt.has(cell) { :in_doubt } else { :ruled_out }
}

// The cubes in doubt that this hook is certain to settle, or none if it has been counted.
pub fn Clues.forecast(self, hook: Hook) -> Shape? { @forecasts[Int(hook)] }

// Light from a counted hook reaches the wall through it.
pub spec fn is_ruled_out(cell: Cell, puzzle: Puzzle, counted: [Hook]) -> Bool {
  any hook in counted {
    any patch in puzzle.patches(hook) {
      patch.cells.has(cell) and not patch.is_shaded_by(puzzle.secret.shape)
    }
  }
}

// The beam meets this cube, and no other that isn't ruled out.
spec fn meets_only(patch: Patch, cell: Cell, puzzle: Puzzle, counted: [Hook]) -> Bool {
  patch.cells.has(cell)
    and every other in patch.cells { other == cell or is_ruled_out(other, puzzle, counted) }
}

// It isn't ruled out, and nothing else that's left could throw some part of a counted shadow.
pub spec fn is_sure(cell: Cell, puzzle: Puzzle, counted: [Hook]) -> Bool {
  not is_ruled_out(cell, puzzle, counted) and any hook in counted {
    any patch in puzzle.patches(hook) {
      patch.is_shaded_by(puzzle.secret.shape) and meets_only(patch, cell, puzzle, counted)
    }
  }
}

internal fn Clues.new(puzzle: Puzzle, counted: [Hook]) -> Clues {
  claim every cell: Cell { result.sure.has(cell) == is_sure(cell, puzzle, counted) }
  claim every cell: Cell {
    is_settled = is_sure(cell, puzzle, counted) or is_ruled_out(cell, puzzle, counted)
    result.in_doubt.has(cell) == (cell.is_inside(puzzle.level.side) and not is_settled)
  }

  claim every hook: Hook { (result.forecast(hook) is none) == counted.has(hook) }
  claim every hook: Hook {
    if result.forecast(hook) is some(cubes) {
      every cell: Cell {
        is_met = any patch in puzzle.patches(hook) { meets_only(patch, cell, puzzle, counted) }
        cubes.has(cell) == (result.in_doubt.has(cell) and is_met)
      }
    }
  }

  block = all_cells(puzzle.level.side)
  ruled_out = ruled_out_by(puzzle, counted)

  // A counted beam that has a cube left in it is dark, or it would have ruled that cube out.
  needed = counted.map(hook => lone_cells(puzzle.patches(hook), ruled_out))
  sure = Shape.of(block.filter(cell => needed.any(cells => cells.has(cell))))
  in_doubt = Shape.of(block.filter(cell => not ruled_out.has(cell) and not sure.has(cell)))

  // A new beam with one cube left in it either rules that cube out or makes it sure.
  forecasts = Hook.all.map(hook => {
    if counted.has(hook) {
      none
    } else {
      lone = lone_cells(puzzle.patches(hook), ruled_out)
      some(Shape.of(block.filter(cell => in_doubt.has(cell) and lone.has(cell))))
    }
  })

  Clues { sure, in_doubt, forecasts }
}

// This is all that the clues learn of the hidden stack.
fn ruled_out_by(puzzle: Puzzle, counted: [Hook]) -> Shape {
  claim every cell: Cell { result.has(cell) == is_ruled_out(cell, puzzle, counted) }

  lit = counted.map(hook => lit_cells(puzzle.patches(hook), puzzle.secret.shape))
  Shape.of(all_cells(shape.max_side).filter(cell => lit.any(cells => cells.has(cell))))
}

// The cells that have a beam to themselves, among those that haven't `gone`.
pub fn lone_cells(patches: [Patch], gone: Shape) -> Shape {
  claim every cell: Cell {
    result.has(cell)
      == (not gone.has(cell) and any patch in patches {
        patch.cells.has(cell) and every other in patch.cells { other == cell or gone.has(other) }
      })
  }

  var lone = Shape.empty()
  for patch in patches {
    first = patch.cells.first_where(cell => not gone.has(cell)) else continue
    if patch.cells.all(cell => cell == first or gone.has(cell)) { lone.set(first, true) }
  }

  lone
}

pub proof fn forecast_comes_true(puzzle: Puzzle, counted: [Hook], hook: Hook, cell: Cell) {
  require Clues(puzzle, counted).forecast(hook) is some(cubes) and cubes.has(cell)

  claim is_sure(cell, puzzle, counted + [hook]) or is_ruled_out(cell, puzzle, counted + [hook])

  prove every other: Cell {
    if is_ruled_out(other, puzzle, counted) { is_ruled_out(other, puzzle, counted + [hook]) }
  }

  prove any patch in puzzle.patches(hook) { meets_only(patch, cell, puzzle, counted + [hook]) }
}

pub proof fn follow_from_shadows(a: Puzzle, b: Puzzle, counted: [Hook]) {
  require a.level == b.level
  require every hook in counted {
    is_same_shadow(a.patches(hook), a.secret.shape, b.secret.shape)
  }

  claim identical(Clues(a, counted), Clues(b, counted))

  // The same cubes are ruled out in both, and the rest of the clues follow from those.
  shape.is_just_its_cubes(ruled_out_by(a, counted), ruled_out_by(b, counted))
}
