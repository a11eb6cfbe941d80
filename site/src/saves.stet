// What's kept of a game between visits, and which save a level goes on from.
import json { Json }
import ./keys
import ./rules/game { Game, Phase }
import ./rules/hooks { Hook }
import ./rules/levels { Level }
import ./rules/shape { Cell, Shape }

part apart

// Nobody gets this far by playing, and it leaves room to go on counting.
const last_tent = 1_000_000_000

pub data SavedGame {
  number: Int,
  // The stars from the tents before this one.
  earlier_stars: Int,
  cubes: List<Cell>,
  seen: List<Hook>,
  lantern: Hook?,
  has_had_hint: Bool,
  phase: Phase,
}

// The old version kept all the levels, and the one that was last played, under one key.
pub data OldSave { level: Level = :cub, games: Map<Text, SavedGame> = Map() }

pub SavedGame is Json
pub OldSave is Json { is_saved = true }

pub fn read_old_save(text: Str) -> OldSave? { json.try_decode<OldSave>(text) else salvage(text) }

// Finds each part by its name and reads it by itself, so that damage to one can't spoil another.
fn salvage(text: Str) -> OldSave {
  var save = OldSave { level: Level.from_name(read_part<Text>(text, "level") else "") else :cub }
  for level in Level.all {
    if read_part<SavedGame>(text, level.name) is some(game) { save.games[level.name] = game }
  }

  save
}

// The whole text may not be JSON any more. No string in a save has a brace or a comma.
fn read_part<T: Json>(text: Str, name: Str) -> T? {
  rest = try text.cut_text("\"{name}\":").1
  var depth = 0
  for at, byte in rest.bytes {
    if depth == 0 and byte is ',' | '}' { return json.try_decode<T>(rest[..at]) }
    if byte == '{' { depth += 1 }
    if byte == '}' { depth -= 1 }
  }

  json.try_decode<T>(rest)
}

fn SavedGame.is_possible(self) -> Bool {
  1 <= @number <= last_tent and 0 <= @earlier_stars <= 3 * (@number - 1)
}

pub fn pack(game: Game) -> SavedGame {
  // A player's own progress is never taken for damage.
  claim game.number() > last_tent or result.is_possible()
  claim result.number == game.number() and result.earlier_stars == game.earlier_stars
  claim result.lantern == game.lantern
  claim every cell: Cell { result.cubes.has(cell) == game.model.has(cell) }

  SavedGame {
    number: game.number(),
    earlier_stars: game.earlier_stars,
    cubes: game.model.cubes(),
    seen: game.seen,
    lantern: game.lantern,
    has_had_hint: game.has_had_hint,
    phase: game.phase,
  }
}

// Once a level has its own key, the old save is out of date, even if that key gets damaged.
pub fn game_from_old_save(save: OldSave, level: Level, has_own_key: Bool) -> SavedGame? {
  if has_own_key { none } else { save.games.get(level.name) }
}

// The game that a level goes on from: its `own`, or else the `old_game` from the old save. A
// game that no play could have led to counts as damaged.
pub fn current_game(own: SavedGame?, old_game: SavedGame?) -> SavedGame? {
  claim if own is some(game) and game.is_possible() { result == game }
  claim if own is none and old_game is some(game) and game.is_possible() { result == game }
  claim if result is some(game) { game.is_possible() and (own == game or old_game == game) }

  // An old save never replaces later progress.
  claim own is none or result is none or result == own

  saved = own else try old_game
  if saved.is_possible() { saved } else { none }
}

pub data Overtaken {}

// Makes `own` a game that's `based_on` a saved one, and fails if another has been saved since.
pub fn replace_unless_overtaken(
  edit own: SavedGame?,
  old_game: SavedGame?,
  game: SavedGame,
  based_on: SavedGame?,
) {
  claim succeeds
    == (current_game(old own, old_game) is none or current_game(old own, old_game) == based_on)
  claim if succeeds { own == game } else { identical(own, old own) }
  claim if succeeds and game.is_possible() { current_game(own, old_game) == game }

  if current_game(own, old_game) is some(saved) and saved != based_on { fail Overtaken {} }
  own = game
}

// A saved game is played again by the rules, so a damaged one can't pass for solved.
pub fn unpack(level: Level, save: SavedGame?) -> Game {
  claim result.level() == level
  claim (result.number(), result.earlier_stars) == match save {
    some(saved) if saved.is_possible() => (saved.number, saved.earlier_stars)
    else => (1, 0)
  }

  // The lantern and the model are where they were left, even if Undo took the lantern down.
  claim if save is some(saved) and saved.is_possible() {
    result.lantern == saved.lantern and every cell: Cell {
      result.model.has(cell) == (saved.cubes.has(cell) and cell.is_inside(level.side))
    }
  }

  // No counted shadow is forgotten, wherever the lantern is.
  claim if save is some(saved) and saved.is_possible() {
    every hook in saved.seen { result.seen.has(hook) }
  }

  saved = save else return Game(level, 1)
  if not saved.is_possible() { return Game(level, 1) }
  var game = Game(level, saved.number, earlier_stars: saved.earlier_stars)
  for hook in saved.seen { game.hang_lantern(hook) }
  game.rework(Shape.of(saved.cubes))
  if saved.has_had_hint { game.count_hint() }
  match saved.phase {
    :playing => {}
    :solved => _ = game.check()
    :given_up => game.give_up()
  }

  if saved.lantern is some(hook) { game.hang_lantern(hook) } else { game.take_down_lantern() }
  game
}
