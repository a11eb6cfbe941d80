import ./rules/known_tents { stack_in }

type Move = hang(Hook) | take_down | carve(Cell) | copy_secret | hint | check | give_up | go_on

fn game_after(moves: [Move], level: Level) -> Game {
  var game = Game(level, 2, earlier_stars: 1)
  for move in moves {
    match move {
      :hang(hook) => game.hang_lantern(hook)
      :take_down => game.take_down_lantern()
      :carve(cell) => game.rework(Shape.of(game.model.cubes().filter(other => other != cell)))
      :copy_secret => game.rework(stack_in(level, game.number()))
      :hint => _ = game.take_hint()
      :check => if not game.is_over() { _ = game.check() }
      :give_up => game.give_up()
      :go_on => if game.is_over() { game.go_to_next_tent() }
    }
  }

  game
}

fn read_back(game: Game) -> Game {
  unpack(game.level(), json.decode<SavedGame>(json.encode(pack(game))))
}

test "a game comes back from its saved text as it was" (moves: List<Move>) {
  set_time_limit(120s)
  game = game_after(moves, :cub)
  expect read_back(game) == game
}

test "a game at each level comes back with its stars" {
  set_time_limit(120s)
  moves: List<Move> = [:hint, :copy_secret, :check, :hang(:two), :go_on, :hang(:six)]
  game = game_after(moves[..each(1, 4, 6)], Level.all[each(0..3)])
  expect read_back(game) == game
  expect game.total_stars() == if game.number() == 2 and not game.is_over() { 1 } else { 3 }
}

test "a lantern that was taken down stays down, and its shadows stay counted" {
  ending = each<List<Move>>([], [:give_up], [:copy_secret, :check])
  moves: List<Move> = [:hang(:three), :hang(:one), :take_down]
  game = game_after(moves + ending, :cub)
  expect read_back(game) == game and game.lantern is none and game.seen == [:three, :one]
}

test "a save that only says it's solved isn't" {
  saved = SavedGame { ..pack(Game(:cub, 1)), phase: :solved }
  expect unpack(:cub, saved).phase == :playing
}

test "a save with an impossible tent or score starts that level again, and no other" {
  (number, earlier_stars) = each(
    (-5, -9),
    (0, 0),
    (4, -1),
    (4, 10),
    (1, 1),
    (2, Int.max_value()),
    (Int.max_value(), 0),
    (Int.min_value(), 0),
    (1_000_000_001, 0),
  )
  damaged = SavedGame { ..pack(Game(:cub, 3)), number, earlier_stars }
  var save = OldSave {}
  save.games["cub"] = damaged
  save.games["scout"] = pack(Game(:scout, 2))
  opened = read_old_save(json.encode(save)) else panic("any text is read")
  expect unpack(:cub, current_game(none, opened.games.get("cub"))) == Game(:cub, 1)
  expect unpack(:scout, current_game(none, opened.games.get("scout"))) == Game(:scout, 2)
  expect current_game(damaged, pack(Game(:cub, 2))) is none
}

test "a save at the edge of what's possible is kept" {
  (number, earlier_stars) = each((1, 0), (4, 0), (4, 9), (1_000_000_000, 2_999_999_997))
  game =
    unpack(:cub, current_game(SavedGame { ..pack(Game(:cub, 3)), number, earlier_stars }, none))
  expect game.number() == number and game.total_stars() == earlier_stars
}
