import random
import ./helpers { carved_by }
import ./rules/known_tents { known_stack }
import ./rules/levels { Level }

// The first Cub game, with a model that's the secret but with these cells switched.
fn game_with(switched: [Cell], hooks: [Hook]) -> Game {
  var game = Game(:cub, 1), model = known_stack(:cub, 1)
  for cell in switched { model.set(cell, not model.has(cell)) }
  game.rework(model)
  for hook in hooks { game.hang_lantern(hook) }

  game
}

test "the advice names the mistake that's on the wall" {
  expect advice(game_with([], [])).starts_with("Pick any hook")
  expect advice(game_with([Cell { x: 0, y: 2, z: 2 }], [:two])).starts_with("Red stripes")
  expect advice(game_with([Cell { x: 0, y: 0, z: 2 }], [:two])).starts_with("Blue is")
  expect advice(game_with([], [:two])).ends_with("Check your model!")
}

test "the advice says nothing about a hook until it has been seen" {
  // From hook 2, this extra cube hides in the shadow of the others.
  extra = [Cell { x: 0, y: 1, z: 0 }]
  expect advice(game_with(extra, [:two]))
    == "Your shadows match, but you have 1 cube too many. Try another hook, or work out what can go."
  expect advice(game_with(extra, [:four, :two]))
    == "This shadow matches, but the one from hook 4 doesn't."
}

test "the advice counts the model's doubts only when its shadows match and it has too many cubes" {
  spare = game_with([Cell { x: 1, y: 0, z: 2 }], [:five])
  expect advice(spare, clues: spare.clues())
    == "Your shadows match, but you have 1 cube too many. 1 of your cubes is in doubt. "
      + "Try another hook, or work out what can go."

  // These have the right count, too few cubes, and too many with a shadow that doesn't match.
  cases: List<(List<Cell>, List<Hook>, Str)> = [
    ([], [:three], "The count is right"),
    ([Cell { x: 1, y: 2, z: 1 }], [:two], "1 cube too few"),
    ([Cell { x: 0, y: 1, z: 0 }], [:four, :two], "the one from hook 4 doesn't"),
  ]
  for (switched, hooks, words) in cases {
    game = game_with(switched, hooks)
    expect advice(game).contains(words) and advice(game, clues: game.clues()) == advice(game)
  }
}

test "with the lantern down, the advice still goes by the shadows that are counted" {
  var unmatched = game_with([Cell { x: 0, y: 1, z: 0 }], [:four, :two])
  unmatched.take_down_lantern()
  expect advice(unmatched)
    == "Pick any hook. A shadow that you've seen still counts, so going back to it is free."

  var spare = game_with([Cell { x: 1, y: 0, z: 2 }], [:five])
  spare.take_down_lantern()
  expect advice(spare, clues: spare.clues())
    .contains("1 cube too many. 1 of your cubes is in doubt.")
}

// The slow model carves each cube in turn, and looks at the shadows.
fn cubes_that_can_go(game: Game) -> List<Cell> {
  game.model.cubes().filter(cube => {
    var trial = copy game
    carve(edit trial, cube)
    trial.seen.all(hook => trial.matches(hook))
  })
}

fn carve(edit game: Game, cube: Cell) {
  var model = copy game.model
  model.set(cube, false)
  game.rework(model)
}

// Sees that the advice ends as it should on every way of carving on from here, down to the right
// count. Returns how many dead ends there were.
fn explore(game: Game, edit visited: Set<List<Cell>>) -> Int {
  if game.model.count() == game.level().cube_count or visited.has(game.model.cubes()) { return 0 }
  visited.add(game.model.cubes())
  spares = cubes_that_can_go(game)
  ending = if spares.is_empty() {
    "None can go yet. Put one back, and try others."
  } else if game.seen.size < 8 {
    "Try another hook, or work out what can go."
  } else {
    "Find what can go without leaving any blue."
  }

  expect advice(game).ends_with(ending) and advice(game, clues: game.clues()).ends_with(ending)
  var dead_ends = Int(spares.is_empty())
  for cube in spares {
    var next = copy game
    carve(edit next, cube)
    dead_ends += explore(next, edit visited)
  }

  dead_ends
}

test "however a player carves, the advice asks for a cube to go just when one can" {
  set_time_limit(120s)
  pairs = Hook.all.flat_map(a => Hook.all.filter(b => Int(b) > Int(a)).map(b => [a, b].list()))
  (level, numbers, looks) = each<(Level, List<Int>, List<List<Hook>>)>(
    (:cub, List.filled_by(40, i => i + 1), pairs),
    (:ranger, [391, 392, 393], [Hook.all.list()]),
  )
  var rng = random.new(1), dead_ends = 0
  for number in numbers {
    for hooks in looks {
      var game = carved_by(level, number, hooks)
      if rng.below(2) == 0 { game.take_down_lantern() }

      // There are too many ways from further off.
      while game.model.count() > level.cube_count + 3 {
        carve(edit game, rng.choice(cubes_that_can_go(game)) else break)
      }

      var visited = Set<List<Cell>>()
      dead_ends += explore(game, edit visited)
    }
  }

  expect dead_ends > 0
}
