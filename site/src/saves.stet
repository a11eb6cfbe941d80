// What the browser keeps between visits: a game for each level, and the level that was last played.
import json { Json }
import ./rules/game { Game, Phase }
import ./rules/hooks { Hook }
import ./rules/levels { Level }
import ./rules/shape { Cell, Shape }

// Nobody gets this far by playing, and it leaves room to go on counting.
const last_tent = 1_000_000_000

pub data SavedGame {
  number: Int,
  // The stars from the tents before this one.
  earlier_stars: Int,
  cubes: List<Cell>,
  seen: List<Hook>,
  lantern: Hook?,
  has_had_hint: Bool,
  phase: Phase,
}

pub data Saves { level: Level = :cub, games: Map<Text, SavedGame> = Map() }

SavedGame is Json
pub Saves is Json { is_saved = true }

pub fn read_saves(text: Str) -> Saves? { json.try_decode<Saves>(text) else salvage(text) }

// Finds each part by its name and reads it by itself, so that damage to one can't spoil another.
fn salvage(text: Str) -> Saves {
  var saves = Saves { level: Level.from_name(read_part<Text>(text, "level") else "") else :cub }
  for level in Level.all {
    if read_part<SavedGame>(text, level.name) is some(game) { saves.games[level.name] = game }
  }

  saves
}

// The whole text may not be JSON any more. No string in a save has a brace or a comma.
fn read_part<T: Json>(text: Str, name: Str) -> T? {
  rest = try text.cut_text("\"{name}\":").1
  var depth = 0
  for at, byte in rest.bytes {
    if depth == 0 and byte is ',' | '}' { return json.try_decode<T>(rest[..at]) }
    if byte == '{' { depth += 1 }
    if byte == '}' { depth -= 1 }
  }

  json.try_decode<T>(rest)
}

fn SavedGame.is_possible(self) -> Bool {
  1 <= @number <= last_tent and 0 <= @earlier_stars <= 3 * (@number - 1)
}

pub fn pack(game: Game) -> SavedGame {
  // A player's own progress is never taken for damage.
  claim game.number() > last_tent or result.is_possible()
  claim result.number == game.number() and result.earlier_stars == game.earlier_stars

  SavedGame {
    number: game.number(),
    earlier_stars: game.earlier_stars,
    cubes: game.model.cubes(),
    seen: game.seen,
    lantern: game.lantern,
    has_had_hint: game.has_had_hint,
    phase: game.phase,
  }
}

// A game that no play could have led to counts as missing. The other levels keep theirs.
pub fn Saves.game_at(self, level: Level) -> SavedGame? {
  saved = try @games.get(level.name)
  if saved.is_possible() { saved } else { none }
}

// Saves a game that went on from `after`, and returns false if another has been saved since.
pub fn Saves.keep(edit self, level: Level, game: SavedGame, after: SavedGame?) -> Bool {
  claim result == (old @game_at(level) is none or old @game_at(level) == after)
  claim if result { @games.get(level.name) == game } else { identical(@games, old @games) }
  claim if result and game.is_possible() { @game_at(level) == game }
  claim every other: Level {
    other == level or @game_at(other) == (old self).game_at(other)
  }

  claim @level == level

  @level = level
  if @game_at(level) is some(newest) and newest != after { return false }
  @games[level.name] = game
  true
}

// A saved game is played again by the rules, so a damaged one can't pass for solved.
pub fn Saves.resume(self, level: Level) -> Game {
  claim result.level() == level
  claim (result.number(), result.earlier_stars) == match @game_at(level) {
    some(saved) => (saved.number, saved.earlier_stars)
    none => (1, 0)
  }

  saved = @game_at(level) else return Game(level, 1)
  var game = Game(level, saved.number, earlier_stars: saved.earlier_stars)
  for hook in saved.seen { game.hang_lantern(hook) }
  game.rework(Shape.of(saved.cubes))
  if saved.has_had_hint { game.count_hint() }
  match saved.phase {
    :playing => {}
    :solved => _ = game.check()
    :given_up => game.give_up()
  }

  if saved.lantern is some(hook) { game.hang_lantern(hook) }
  game
}
