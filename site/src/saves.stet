// What the browser keeps between visits: a game for each level, and the level that was last played.
import json { Json }
import ./rules/game { Game, Phase }
import ./rules/hooks { Hook }
import ./rules/levels { Level }
import ./rules/shape { Cell, Shape }

pub data SavedGame {
  number: Int,
  // The stars from the tents before this one.
  earlier_stars: Int,
  cubes: List<Cell>,
  seen: List<Hook>,
  lantern: Hook?,
  has_had_hint: Bool,
  phase: Phase,
}

pub data Saves { level: Level = :cub, games: Map<Text, SavedGame> = Map() }

SavedGame is Json
pub Saves is Json

pub fn pack(game: Game, earlier_stars: Int) -> SavedGame {
  SavedGame {
    number: game.number(),
    earlier_stars,
    cubes: game.model.cubes(),
    seen: game.seen,
    lantern: game.lantern,
    has_had_hint: game.has_had_hint,
    phase: game.phase,
  }
}

pub fn Saves.earlier_stars(self, level: Level) -> Int {
  @games.get(level.name)?.earlier_stars else 0
}

// A saved game is played again by the rules, so a damaged one can't pass for solved.
pub fn Saves.resume(self, level: Level) -> Game {
  saved = @games.get(level.name) else return Game(level, 1)
  var game = Game(level, saved.number)
  for hook in saved.seen { game.hang_lantern(hook) }
  game.rework(Shape.of(saved.cubes))
  if saved.has_had_hint { game.count_hint() }
  match saved.phase {
    :playing => {}
    :solved => _ = game.check()
    :given_up => game.give_up()
  }

  if saved.lantern is some(hook) { game.hang_lantern(hook) }
  game
}
