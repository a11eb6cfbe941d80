fn first_game() -> Game { Game(:cub, 1) }

// The secret with one cube moved, so that the count is right and the shadows aren't.
fn near_miss(game: Game) -> Shape {
  var model = copy game.puzzle.secret.shape
  model.set(Cell { x: 0, y: 0, z: 0 }, false)
  model.set(Cell { x: 0, y: 2, z: 0 }, true)
  model
}

test "going back to a hook is free" {
  var game = first_game()
  for hook in [Hook.three, :one, :three] { game.hang_lantern(hook) }
  expect game.seen == [:three, :one] and game.lantern == Hook.three
}

test "carving along every beam from every hook leaves the secret" {
  var game = first_game()
  for hook in Hook.all {
    game.hang_lantern(hook)
    for i in 0..game.puzzle.patches(hook).size { game.carve_along_beam(i) }
  }

  expect game.model == game.puzzle.secret.shape
}

test "a wrong guess costs a shadow only if no seen shadow shows the mistake" {
  var game = first_game()
  expect game.check() == :wrong_count and game.seen.is_empty()
  game.rework(near_miss(game))
  worst = game.puzzle.hint(game.model) else panic("the model is wrong")
  expect game.check() == :wrong_at_new_hook(worst) and game.seen == [worst]
  expect game.check() == :wrong_at_seen_hook(worst) and game.seen == [worst]
}

test "stars go by the shadows over par, and a hint costs the third" {
  (shadows, wants_hint, stars) =
    each((0, false, 3), (2, false, 3), (2, true, 2), (3, false, 2), (4, true, 2), (5, false, 1))
  var game = first_game()
  for hook in Hook.all[..shadows] { game.hang_lantern(hook) }
  game.rework(copy game.puzzle.secret.shape)
  if wants_hint { expect game.take_hint() is none }
  expect game.stars() == 0 and game.check() == :accepted and game.stars() == stars
}

test "nothing changes a finished game but the lantern's place" {
  var game = first_game()
  game.rework(copy game.puzzle.secret.shape)
  expect game.check() == :accepted
  game.hang_lantern(:five)
  game.rework(Shape.empty())
  game.give_up()
  expect game.take_hint() is none
  expect game.stars() == 3 and game.seen.is_empty() and game.model.count() == 12
}

test "a model can't reach outside its block" {
  var game = first_game()
  game.rework(Shape.solid(5))
  expect game.model == Shape.solid(3)
}

test "a check goes back to a seen hook that shows the mistake, though a new one would show more" {
  var game = first_game()
  game.rework(near_miss(game))
  worst = game.puzzle.hint(game.model) else panic("the model is wrong")
  milder = Hook.all.first_where(
    hook => hook != worst and game.puzzle.difference(game.model, hook) > 0
  ) else panic("the mistake shows from several hooks")
  game.hang_lantern(milder)
  expect game.check() == :wrong_at_seen_hook(milder) and game.seen == [milder]
}

test "a game shows a shadow only once it has been counted, or the game is over" {
  var game = first_game()
  game.rework(copy game.puzzle.secret.shape)
  game.hang_lantern(:three)
  expect Hook.all.filter(hook => game.matches(hook)) == [:three]
  expect Hook.all.filter(hook => not game.shades(hook).is_empty()) == [:three]
  game.give_up()
  expect Hook.all.all(hook => game.matches(hook) and game.shades(hook).has(:matched))
}
