import ./rules/known_tents { known_stack }
import ./rules/shape { Cell }

// The first Cub game, with a model that's the secret but with these cells switched.
fn game_with(switched: [Cell], hooks: [Hook]) -> Game {
  var game = Game(:cub, 1), model = known_stack(:cub, 1)
  for cell in switched { model.set(cell, not model.has(cell)) }
  game.rework(model)
  for hook in hooks { game.hang_lantern(hook) }

  game
}

test "the advice names the mistake that's on the wall" {
  expect advice(game_with([], [])).starts_with("Pick any hook")
  expect advice(game_with([Cell { x: 0, y: 2, z: 2 }], [:two])).starts_with("Red stripes")
  expect advice(game_with([Cell { x: 0, y: 0, z: 2 }], [:two])).starts_with("Blue is")
  expect advice(game_with([], [:two])).ends_with("Check your model!")
}

test "the advice says nothing about a hook until it has been seen" {
  // From hook 2, this extra cube hides in the shadow of the others.
  extra = [Cell { x: 0, y: 1, z: 0 }]
  expect advice(game_with(extra, [:two]))
    == "Your shadows match, but you have 1 cube too many. Try another hook, or work out what can go."
  expect advice(game_with(extra, [:four, :two]))
    == "This shadow matches, but the one from hook 4 doesn't."
}
