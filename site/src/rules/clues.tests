import random
import ./game { Game }
import ./known_tents { known_stack, names_of }
import ./levels { Level }
import ./rays { cells_on_ray }
import ./shadows { patches_from }

fn game_after(level: Level, numbers: [Int]) -> Game {
  var game = Game(level, 1)
  for number in numbers { game.hang_lantern(Hook.all[number - 1]) }

  game
}

fn clues_of(game: Game) -> Clues { game.clues() else panic("the game is on, and has a shadow") }

// How many cubes are ruled out, sure and in doubt.
fn tally(game: Game) -> List<Int> {
  (clues, block) = (clues_of(game), all_cells(game.level().side))
  Mark.all.map(mark => block.count(cell => clues.mark_of(cell) == mark))
}

fn doubts(game: Game) -> Text { names_of(clues_of(game).in_doubt.cubes()) }

// The number for each hook in turn, with a dash for one that has no forecast.
fn forecasts(game: Game) -> Text {
  clues = clues_of(game)
  Hook.all.map(hook => clues.forecast(hook).map(cubes => "{cubes.count()}") else "-").join(" ")
}

fn forecast_of(game: Game, hook: Hook) -> Text? {
  clues_of(game).forecast(hook).map(cubes => names_of(cubes.cubes()))
}

test "hook 3 leaves seven cubes of the first Cub tent in doubt, whatever the model is" {
  var game = game_after(:cub, [3])
  game.rework(each(Shape.solid(3), Shape.empty(), known_stack(:cub, 2)))
  expect tally(game) == [11, 9, 7]
  expect doubts(game) == "1-2-2 1-3-2 1-3-3 2-2-1 2-3-3 3-2-1 3-2-2"
  expect forecasts(game) == "6 5 - 4 6 4 4 5"
}

test "a hint's shadow gives clues like any other, and they don't reason from the count" {
  var game = Game(:cub, 1)
  expect game.take_hint() == Hook.five
  expect tally(game) == [14, 12, 1] and doubts(game) == "1-3-2"
  expect forecasts(game) == "1 1 0 0 - 0 1 1" and forecast_of(game, :one) == "1-3-2"
  expect game.clues() == game_after(:cub, [5]).clues()
}

test "a shadow that a check shows gives clues too" {
  var game = Game(:cub, 1)
  game.rework(known_stack(:cub, 2))
  :wrong_at_new_hook(hook) = game.check() else panic("the model is another tent's")
  expect clues_of(game) == clues_of(game_after(:cub, [hook.number()]))
}

test "shadows are taken together, in either order" {
  expect tally(game_after(:scout, [1])) == [29, 14, 21]
  game = game_after(:scout, each([1, 3], [3, 1]))
  expect tally(game) == [36, 20, 8]
  expect doubts(game) == "1-2-3 1-2-4 2-1-2 2-2-2 2-2-3 2-2-4 3-1-2 3-4-3"
  expect forecasts(game) == "- 3 - 4 3 5 2 4"
}

test "a hook may settle more than it forecast" {
  var game = game_after(:scout, [1, 3])
  expect forecast_of(game, :six) == "1-2-3 1-2-4 2-1-2 2-2-4 3-4-3"
  game.hang_lantern(:six)
  expect tally(game) == [37, 25, 2] and doubts(game) == "2-2-3 3-1-2"
}

test "all eight shadows leave seven cubes of the first Ranger tent in doubt" {
  expect tally(game_after(:ranger, [1])) == [54, 16, 55]
  expect forecasts(game_after(:ranger, [1])) == "- 11 14 13 10 14 12 9"
  game = game_after(:ranger, [1, 2, 3, 4, 5, 6, 7, 8])
  expect tally(game) == [81, 37, 7] and forecasts(game) == "- - - - - - - -"
  expect doubts(game) == "2-4-2 2-4-3 3-3-2 3-3-3 3-4-2 3-4-3 4-3-2"
}

test "there are no clues before the first shadow, or once the game is over" {
  expect Game(:cub, 1).clues() is none
  var game = game_after(:cub, [3])
  game.rework(known_stack(:cub, 1))
  if each(true, false) { _ = game.check() } else { game.give_up() }
  expect game.clues() is none
}

// The cells on a ray through each patch. The patches only say where to look, since some slivers
// would slip through any grid.
fn rays_from(hook: Hook, level: Level) -> List<List<Cell>> {
  patches_from(hook, level.side).map(it => cells_on_ray(hook, level.side, it.outline.middle()))
}

// A slow model of the marks, in the README's words.
fn marks_by_rays(rays: [List<Cell>], stack: Shape, level: Level) -> Map<Cell, Mark> {
  light = rays.filter(ray => not ray.any(cell => stack.has(cell)))
  dark = rays.filter(ray => ray.any(cell => stack.has(cell)))
  ruled_out = Set.of(light.flat_map(ray => ray))
  suspects = dark.map(ray => ray.filter(cell => not ruled_out.has(cell)))
  Map.of(all_cells(level.side), cell => {
    if ruled_out.has(cell) {
      (cell, Mark.ruled_out)
    } else {
      (cell, if suspects.has([cell]) { Mark.sure } else { Mark.in_doubt })
    }
  })
}

fn forecast_by_rays(rays: [List<Cell>], marks: Map<Cell, Mark>) -> List<Cell> {
  met = rays.map(ray => ray.filter(cell => marks[cell] != :ruled_out))
  marks.keys().filter(cell => marks[cell] == :in_doubt and met.has([cell]))
}

test "the clues are those that rays give, as the hooks are paid for in a drawn order" {
  set_time_limit(120s)
  level = Level.all[each(0..3)]
  rays = Hook.all.map(hook => rays_from(hook, level))
  for number in [1, 2, 100] {
    stack = known_stack(level, number)
    var game = Game(level, number), rng = random.new(number)
    for paid in rng.sample(Hook.all, 8) {
      promised = (game.clues()?.forecast(paid) else Shape.empty()).cubes()
      game.hang_lantern(paid)
      clues = clues_of(game)
      expect promised.all(cell => clues.mark_of(cell) != :in_doubt)
      marks = marks_by_rays(game.seen.flat_map(hook => rays[Int(hook)]), stack, level)
      for cell, mark in marks {
        expect (cell, clues.mark_of(cell)) == (cell, mark)
        expect mark == :in_doubt or stack.has(cell) == (mark == :sure)
      }

      for hook in Hook.all {
        expected = if game.seen.has(hook) {
          none
        } else {
          some(forecast_by_rays(rays[Int(hook)], marks))
        }

        expect clues.forecast(hook).map(it => it.cubes()) == expected
      }
    }
  }
}
