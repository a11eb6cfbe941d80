import ./rules/puzzle { Puzzle }
import ./rules/shape { Cell }

// A game whose model is the secret, with these cells switched.
fn game_with(puzzle: Puzzle, switched: [Cell], hooks: [Hook]) -> Game {
  var game = Game(puzzle), model = copy puzzle.secret.shape
  for cell in switched { model.set(cell, not model.has(cell)) }
  game.rework(model)
  for hook in hooks { game.hang_lantern(hook) }

  game
}

test "the advice names the mistake that's on the wall" {
  puzzle = Puzzle(:cub, 1)
  expect advice(game_with(puzzle, [], [])).starts_with("Pick any hook")
  expect advice(game_with(puzzle, [Cell { x: 0, y: 2, z: 2 }], [:two])).starts_with("Red stripes")
  expect advice(game_with(puzzle, [Cell { x: 0, y: 0, z: 2 }], [:two])).starts_with("Blue is")
  expect advice(game_with(puzzle, [], [:two])).ends_with("Check your model!")
}

test "the advice says nothing about a hook until it has been seen" {
  puzzle = Puzzle(:cub, 1)

  // From hook 2, this extra cube hides in the shadow of the others.
  extra = [Cell { x: 0, y: 1, z: 0 }]
  expect advice(game_with(puzzle, extra, [:two]))
    == "Your shadows match, but you have 1 cube too many. Try another hook, or work out what can go."
  expect advice(game_with(puzzle, extra, [:four, :two]))
    == "This shadow matches, but the one from hook 4 doesn't."
}
