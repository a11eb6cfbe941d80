// Every key that the page has in the browser's storage. apart.stet proves that they're kept apart.
import ./rules/levels { Level }

// The old version kept all the levels here.
pub const old_save = "shadows-on-the-tent"

pub const last_level = "shadows-on-the-tent-level"
pub const sound = "shadows-on-the-tent-sound"
pub const clues = "shadows-on-the-tent-clues"

pub fn game_at(level: Level) -> Text { "shadows-on-the-tent-{level.name}" }
