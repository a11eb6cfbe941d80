import ./rules/known_tents { known_stack }

fn saves_with(saved: SavedGame) -> Saves {
  var saves = Saves {}
  saves.games["cub"] = saved
  saves
}

type Move = hang(Hook) | carve(Cell) | copy_secret | hint | check | give_up

test "a game comes back from its saved text as it was" (moves: List<Move>) {
  set_time_limit(120s)
  var game = Game(:cub, 2)
  for move in moves {
    match move {
      :hang(hook) => game.hang_lantern(hook)
      :carve(cell) => game.rework(Shape.of(game.model.cubes().filter(other => other != cell)))
      :copy_secret => game.rework(known_stack(:cub, 2))
      :hint => _ = game.take_hint()
      :check => if not game.is_over() { _ = game.check() }
      :give_up => game.give_up()
    }
  }

  expect json.decode<Saves>(json.encode(saves_with(pack(game, 0)))).resume(:cub) == game
}

test "a save that only says it's solved isn't" {
  saved = SavedGame { ..pack(Game(:cub, 1), 0), phase: :solved }
  expect saves_with(saved).resume(:cub).phase == :playing
}
