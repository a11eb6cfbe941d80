import ./beams { shadow_of_cube }
import ./known_tents { known_stack, known_tents }
import ./plane { Point }
import ./rays { cells_on_ray }
import ./shadows { lit_cells }
import ./shape { all_cells }

// What's left of the block once these hooks have carved all that they can.
fn carved_by(puzzle: Puzzle, hooks: [Hook]) -> Shape {
  lit = hooks.map(hook => lit_cells(puzzle.patches(hook), puzzle.secret.shape))
  Shape.of(all_cells(puzzle.level.side).filter(cell => not lit.any(cells => cells.has(cell))))
}

fn choices_of(count: Int, hooks: [Hook]) -> List<List<Hook>> {
  if count == 0 { return [[]] }
  first = hooks.first() else return []
  choices_of(count - 1, hooks[1..]).map(rest => rest + [first]) + choices_of(count, hooks[1..])
}

test "par shadows can carve all there is to carve, and fewer can't" {
  set_time_limit(120s)
  level = Level.all[each(0..3)]
  puzzle = Puzzle(level, each(1, 2))
  best = carved_by(puzzle, Hook.all)
  expect 0 <= best.count() - level.cube_count <= level.doubts
  expect choices_of(level.par, Hook.all).any(hooks => carved_by(puzzle, hooks) == best)
  expect choices_of(level.par - 1, Hook.all).all(hooks => carved_by(puzzle, hooks) != best)
}

test "a different stack with the same count and shadows is accepted" {
  set_time_limit(120s)
  puzzle = Puzzle(:ranger, 1)
  var twins = 0
  for added in carved_by(puzzle, Hook.all).cubes().filter(c => not puzzle.secret.shape.has(c)) {
    var model = copy puzzle.secret.shape
    model.set(added, true)

    // It has the right shadows, but one cube too many.
    expect puzzle.hint(model) is none and not puzzle.accepts(model)
    for removed in puzzle.secret.shape.cubes() {
      model.set(removed, false)
      if puzzle.accepts(model) { twins += 1 }
      model.set(removed, true)
    }
  }

  expect twins > 0
}

test "the right count with a cube out of place is refused" {
  puzzle = Puzzle(:cub, 1)
  var model = copy puzzle.secret.shape
  expect puzzle.accepts(model)
  model.set(all_cells(3).filter(cell => not model.has(cell))[0], true)
  model.set(puzzle.secret.shape.cubes()[0], false)
  expect model.count() == 12 and not puzzle.accepts(model)
}

// Measures a difference by counting points on a grid, with no patches.
fn sampled_difference(a: Shape, b: Shape, hook: Hook) -> F64 {
  of_a = a.cubes().map(cell => shadow_of_cube(cell, 3, hook))
  of_b = b.cubes().map(cell => shadow_of_cube(cell, 3, hook))
  var area = 0.0
  for x in -240..240 by 3 {
    for y in -240..240 by 3 {
      point = Point { x: F64(x) + 0.37, y: F64(y) + 0.61 }
      if of_a.any(it => it.contains(point)) != of_b.any(it => it.contains(point)) { area += 9.0 }
    }
  }

  area
}

test "the difference is the area where just one of the two shadows falls" {
  set_time_limit(120s)
  puzzle = Puzzle(:cub, 2)
  hook = Hook.all[each(0..8)]

  // The top layer alone both spills over the secret's shadow and leaves some of it uncovered.
  model = Shape.of(all_cells(3).filter(cell => cell.y == 2))
  exact = F64(puzzle.difference(model, hook)) / 1000.0
  expect exact.is_near(sampled_difference(model, puzzle.secret.shape, hook), exact * 0.02)
}

test "a puzzle's patches list the cubes in their light's way, and measure each cube's shadow" {
  set_time_limit(120s)
  puzzle = Puzzle(Level.all[each(0..3)], 1)
  side = puzzle.level.side
  for hook in Hook.all {
    patches = puzzle.patches(hook)
    for patch in patches {
      expect patch.cells == cells_on_ray(hook, side, patch.outline.middle())
    }

    for cell in all_cells(side) {
      behind = patches.filter(patch => patch.cells.has(cell))

      // Each patch's area is rounded to a thousandth.
      expect F64(behind.sum(patch => patch.area))
        .is_near(shadow_of_cube(cell, side, hook).area() * 1000.0, F64(behind.size))
    }
  }
}

// For each model, the area where it and the stack differ, by casting rays at a grid of points.
fn differences_by_rays(models: [Shape], stack: Shape, hook: Hook, level: Level) -> List<F64> {
  var areas = List.filled(models.size, 0.0)
  for x in -240..240 by 3 {
    for y in -240..240 by 3 {
      // Each row and column is shifted, so that an upright or level edge isn't rounded one way.
      point = Point {
        x: F64(x) + (F64(y) * 0.618 + 0.1).floor_mod(3.0),
        y: F64(y) + (F64(x) * 0.414 + 0.1).floor_mod(3.0),
      }

      cells = cells_on_ray(hook, level.side, point)
      for i, model in models {
        if cells.any(it => model.has(it)) != cells.any(it => stack.has(it)) { areas[i] += 9.0 }
      }
    }
  }

  areas
}

test "at every level, rays find the same differences, and none worse than the hint's" {
  set_time_limit(120s)
  level = Level.all[each(0..3)]
  (puzzle, stack, block) = (Puzzle(level, 1), known_stack(level, 1), all_cells(level.side))
  models = [
    Shape.of(block),
    Shape.empty(),
    Shape.of(block.filter(cell => cell.y == level.side - 1)),
    known_stack(level, 2),
  ]
  by_hook = Hook.all.map(hook => differences_by_rays(models, stack, hook, level))
  for i, model in models {
    for hook in Hook.all {
      counted = by_hook[Int(hook)][i]
      expect (F64(puzzle.difference(model, hook)) / 1000.0).is_near(counted, counted * 0.01)
    }

    // The grid can't tell two hooks apart that differ by a thousandth, as two do on Cub.
    hinted = puzzle.hint(model) else panic("each of these models is wrong")
    expect by_hook.all(areas => areas[i] <= by_hook[Int(hinted)][i] * 1.005)
  }
}

test "a tent still hides the stack that players were given" {
  set_time_limit(120s)
  (level, number, _) = known_tents[each(0..known_tents.size)]
  expect Puzzle(level, number).secret.shape.cubes() == known_stack(level, number).cubes()
}

fn fingerprint(stacks: [Shape]) -> u64 {
  var hash: u64 = 0
  for cell in stacks.flat_map(stack => stack.cubes()) {
    hash = hash *% 131 +% u64(cell.x * 25 + cell.y * 5 + cell.z)
  }

  hash
}

test "a stack is found for each of a long run of tents, the next is different, and none changes" {
  set_time_limit(120s)
  (level, given) = each(
    (Level.cub, u64(17514817264842916140)),
    (Level.scout, u64(9306048278468345824)),
    (Level.ranger, u64(15174717295081593933)),
  )
  stacks = List.filled_by(25, number => Puzzle(level, number + 1).secret.shape)
  for i in 1..stacks.size { expect stacks[i] != stacks[i - 1] }
  expect fingerprint(stacks) == given
}
