// The browser's storage. Each level has a key of its own, so no level's save can touch another's.
import storage
import ./rules/levels { Level }
import ./saves { OldSave, SavedGame }

pub helper saved_games(on.outside_change) {
  // This is never written. A level moves out of it with its first move.
  live old_save = storage.slot(
    "shadows-on-the-tent",
    OldSave {},
    from_text: saves.read_old_save,
    on.outside_change: on.outside_change(),
  )

  live last_played = storage.slot("shadows-on-the-tent-level", "", shows_notice: false)
  live cub = level_slot(:cub, @old_save.value, on.outside_change: on.outside_change())
  live scout = level_slot(:scout, @old_save.value, on.outside_change: on.outside_change())
  live ranger = level_slot(:ranger, @old_save.value, on.outside_change: on.outside_change())

  pub fn last_level() -> Level {
    if @last_played.found is none and not @last_played.is_unreadable {
      return @old_save.value.level
    }

    Level.from_name(@last_played.value) else :cub
  }

  pub fn game_at(level: Level) -> SavedGame? {
    match level {
      :cub => @cub.newest
      :scout => @scout.newest
      :ranger => @ranger.newest
    }
  }

  // Saves a game that went on from `after`, and returns false if another has been saved since.
  pub fn keep(level: Level, game: SavedGame, after: SavedGame?) -> Bool {
    turn_to(level)
    match level {
      :cub => @cub.keep(game, after)
      :scout => @scout.keep(game, after)
      :ranger => @ranger.keep(game, after)
    }
  }

  // Makes this the level that was last played, and brings every level up to date.
  pub fn turn_to(level: Level) {
    @last_played.set(level.name)
    @old_save.read_again()
    @cub.refresh()
    @scout.refresh()
    @ranger.refresh()
  }
}

helper level_slot(level: Level, old_save: OldSave, on.outside_change) {
  live own = storage.slot<SavedGame?>(
    "shadows-on-the-tent-{level.name}",
    none,
    on.outside_change: on.outside_change(),
  )

  // Once a level has its own key, the old save is out of date, even if that key gets damaged.
  live earlier: SavedGame? = if @own.found is none and not @own.is_unreadable {
    old_save.games.get(level.name)
  } else {
    none
  }

  pub live newest = saves.newest(@own.value, @earlier)

  pub fn keep(game: SavedGame, after: SavedGame?) -> Bool {
    fallback = copy @earlier
    @own.change(it => saves.keep(edit it, fallback, game, after)) catch _ { return false }
    true
  }

  // A frozen tab doesn't hear of other tabs' saves, and there may be room by now for a move that
  // found none.
  pub fn refresh() {
    if @own.has_failed {
      @own.change(_ => {})
    } else {
      @own.read_again()
    }
  }
}
