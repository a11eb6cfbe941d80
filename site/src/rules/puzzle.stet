// A puzzle is a secret and its shadows. It decides which models are right, and where a hint leads.
import random
import ./hooks { Hook }
import ./levels { Level }
import ./plane { Segment }
import ./secret { Secret }
import ./shadows { Patch, is_same_shadow, patches_from }
import ./shape { Cell, Shape }

pub type Puzzle {
  pub readonly level: Level,
  pub readonly number: Int,
  pub readonly secret: Secret,
  // The patches for each hook. They never change, so every copy of the puzzle shares them.
  walls: Frozen<List<List<Patch>>>,
}
  claim @secret.shape.count() == @level.cube_count
  claim every cell: Cell {
    if @secret.shape.has(cell) { cell.is_inside(@level.side) }
  }
  claim @walls.size == Hook.all.size
  claim every hook: Hook {
    identical(@walls[Int(hook)], patches_from(hook, @level.side))
  }

// A level and a number make the same puzzle for everyone. The page can't call this, since it
// could then read the stack.
internal fn Puzzle.new(level: Level, number: Int) -> Puzzle {
  claim result.level == level and result.number == number

  var rng = random.stream(number, Int(level))
  walls = Hook.all.map(hook => patches_from(hook, level.side))
  Puzzle { level, number, secret: level.choose_secret(walls, edit rng), walls: Frozen.of(walls) }
}

pub fn Puzzle.patches(self, hook: Hook) -> [Patch] {
  claim identical(result, patches_from(hook, @level.side))

  @walls[Int(hook)]
}

// The positions in `patches(hook)` of those within `reach` of a segment on the wall.
pub fn Puzzle.patches_near(self, segment: Segment, reach: F64, hook: Hook) -> List<Int> {
  var found = List<Int>()
  for index, patch in @patches(hook) {
    if patch.outline.is_near(segment, reach) { found.push(index) }
  }

  found
}

// The area of wall on which the model's shadow and the secret's disagree.
pub fn Puzzle.difference(self, model: Shape, hook: Hook) -> Int {
  claim result == shadows.difference(patches_from(hook, @level.side), model, @secret.shape)

  shadows.difference(@patches(hook), model, @secret.shape)
}

pub spec fn Puzzle.is_matched(self, model: Shape, hook: Hook) -> Bool {
  is_same_shadow(@patches(hook), model, @secret.shape)
}

pub fn Puzzle.accepts(self, model: Shape) -> Bool {
  spec matches_all = every hook: Hook { @is_matched(model, hook) }
  claim result == (model.count() == @level.cube_count and matches_all)

  // Whoever rebuilds the real stack is never turned away.
  claim if model == @secret.shape { result }

  model.count() == @level.cube_count and @hint(model) is none
}

// The hook where the model and the secret differ most, or none if they differ nowhere.
pub fn Puzzle.hint(self, model: Shape) -> Hook? {
  claim (result is none) == every hook: Hook { @is_matched(model, hook) }
  claim if result is some(chosen) {
    every hook: Hook { @difference(model, hook) <= @difference(model, chosen) }
  }

  // A hint never wastes a shadow on a hook that has nothing to teach.
  claim if result is some(chosen) { not @is_matched(model, chosen) }

  worst = try Hook.all.max_by(hook => @difference(model, hook))
  if @difference(model, worst) > 0 { worst } else { none }
}
