// The browser's storage. Each level has a key of its own, so no level's save can touch another's.
import storage
import ./keys
import ./rules/levels { Level }
import ./saves { OldSave, SavedGame }

pub helper saved_games(on.outside_change) {
  // This is never written. A level moves out of it with its first move.
  live old_save = storage.slot(
    keys.old_save,
    OldSave {},
    from_text: saves.read_old_save,
    on.outside_change: on.outside_change(),
  )

  live last_played = storage.slot(keys.last_level, "", shows_notice: false)
  live cub = level_slot(:cub, @old_save.value, on.outside_change: on.outside_change())
  live scout = level_slot(:scout, @old_save.value, on.outside_change: on.outside_change())
  live ranger = level_slot(:ranger, @old_save.value, on.outside_change: on.outside_change())

  pub fn last_level() -> Level {
    if @last_played.found is none and not @last_played.is_unreadable {
      return @old_save.value.level
    }

    Level.from_name(@last_played.value) else :cub
  }

  pub fn game_at(level: Level) -> SavedGame? {
    match level {
      :cub => @cub.current_game
      :scout => @scout.current_game
      :ranger => @ranger.current_game
    }
  }

  // Saves a game that's `based_on` a saved one, and returns false if another has been saved since.
  pub fn try_save(level: Level, game: SavedGame, based_on: SavedGame?) -> Bool {
    turn_to(level)
    match level {
      :cub => @cub.write(level, game, based_on)
      :scout => @scout.write(level, game, based_on)
      :ranger => @ranger.write(level, game, based_on)
    }
  }

  // Makes this the level that was last played, and brings every level up to date.
  pub fn turn_to(level: Level) {
    @last_played.set(level.name)
    @old_save.read_again()
    @cub.refresh()
    @scout.refresh()
    @ranger.refresh()
  }
}

helper level_slot(level: Level, old_save: OldSave, on.outside_change) {
  live own =
    storage.slot<SavedGame?>(keys.game_at(level), none, on.outside_change: on.outside_change())

  live has_own_key = @own.found is not none or @own.is_unreadable
  live old_game = saves.game_from_old_save(old_save, level, @has_own_key)
  pub live current_game = saves.current_game(@own.value, @old_game)

  pub fn write(played: Level, game: SavedGame, based_on: SavedGame?) -> Bool {
    // The prover can't see which of the three slots this is, so it's checked on every save.
    if played != level { panic("a game is saved only under its own level's key") }

    fallback = copy @old_game
    @own.change(it => saves.replace_unless_overtaken(edit it, fallback, game, based_on)) catch _ {
      return false
    }

    true
  }

  // A frozen tab doesn't hear of other tabs' saves, and there may be room by now for a move that
  // found none.
  pub fn refresh() {
    if @own.has_failed {
      @own.change(_ => {})
    } else {
      @own.read_again()
    }
  }
}
