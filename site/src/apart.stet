// Proves that saving one level, or a setting, leaves the other levels alone. The prover can't see
// which key a slot holds, so the browser's storage is a Map here, and `game_in` reads it as
// slots.stet does, by the same keys and functions.
part of saves

spec fn game_in(stored: Map<Text, Text>, level: Level) -> SavedGame? {
  own_key = keys.game_at(level)
  own = if stored.get(own_key) is some(text) { json.try_decode<SavedGame>(text) } else { none }
  old_save = if stored.get(keys.old_save) is some(text) { read_old_save(text) } else { none }
  current_game(own, game_from_old_save(old_save else OldSave {}, level, stored.has(own_key)))
}

// Anything at all may have been written under these keys, or removed. A slot also keeps spare
// copies, under names that start with its key.
spec fn differ_only_under(a: Map<Text, Text>, b: Map<Text, Text>, slots: [Str]) -> Bool {
  every key: Text {
    (any slot in slots { key.starts_with(slot) }) or a.get(key) == b.get(key)
  }
}

pub proof fn saving_leaves_other_levels_alone(
  before: Map<Text, Text>,
  after: Map<Text, Text>,
  saved: Level,
  other: Level,
) {
  require other != saved
  require differ_only_under(before, after, [keys.game_at(saved), keys.last_level])

  claim game_in(after, other) == game_in(before, other)
}

pub proof fn settings_leave_every_level_alone(
  before: Map<Text, Text>,
  after: Map<Text, Text>,
  level: Level,
) {
  require differ_only_under(before, after, [keys.clues, keys.sound, keys.last_level])

  claim game_in(after, level) == game_in(before, level)
}
