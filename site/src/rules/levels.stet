// The three levels, and how a stack is chosen for each.
import random { Rng }
import ./secret { Secret }
import ./shadows { Patch, lit_cells }
import ./shape { Cell, Shape, Side, all_cells }

// `par` is the fewest shadows that carve away as much as all of them do. After that, at most
// `doubts` cubes are left that don't belong, and the player has to reason those out.
pub table Level | title: Str | side: Side | cube_count: Int | par: Int | doubts: Int {
  cub           | "Cub"      | 3          | 12              | 2        | 0
  scout         | "Scout"    | 4          | 26              | 3        | 0
  ranger        | "Ranger"   | 5          | 42              | 4        | 2
}

// Many stacks give themselves away in one shadow, so this grows them until one suits the level.
// `walls` has the patches for each hook.
internal fn Level.choose_secret(self, walls: [List<Patch>], edit rng: Rng) -> Secret {
  claim result.shape.count() == @cube_count
  claim every cell: Cell {
    if result.shape.has(cell) { cell.is_inside(@side) }
  }

  loop {
    candidate = secret.grow(@side, @cube_count, edit rng)
    if @is_suited_by(candidate.shape, walls) { return candidate }
  }
}

fn Level.is_suited_by(self, stack: Shape, walls: [List<Patch>]) -> Bool {
  lit = walls.map(patches => lit_cells(patches, stack))
  witnesses = all_cells(@side).map(cell => hooks_that_light(cell, lit)).filter(hooks => hooks != 0)
  doubts = all_cells(@side).size - witnesses.size - @cube_count
  doubts <= @doubts and fewest_hooks(witnesses, walls.size) == @par
}

// A set of hooks, with a bit for each.
fn hooks_that_light(cell: Cell, lit: [Shape]) -> Int {
  var hooks = 0
  for bit, cells in lit {
    if cells.has(cell) { hooks |= 1 << bit }
  }

  hooks
}

// The size of the smallest set of hooks that has one from each of these sets.
fn fewest_hooks(sets: [Int], hook_count: Int) -> Int {
  var fewest = hook_count
  for chosen in 0..(1 << hook_count) {
    if sets.all(hooks => (hooks & chosen) != 0) { fewest = min(fewest, chosen.count_ones()) }
  }

  fewest
}
