stet 56 sha384:658c0ceddce032c2ec93ad0d6c2df790ca35b82e3f3ce2910de0543e517042ed50e513aa28f6096ac7d51be6bb79e9c1

// The sites that the page may load from or send to. It checks each address against this as it runs (stet doc NEEDS, Pages).
limits site
  may connect to self

  // A view could otherwise peek at the hidden stack by making a move in a copy of the game. Before
  // you add an exception, prove in rules/secrecy.stet that it tells nothing.
  only site/src/play, site/src/saves may use site/src/rules/game.stet except site/src/rules/game.Game.level, site/src/rules/game.Game.number, site/src/rules/game.Game.is_over, site/src/rules/game.Game.unveiled, site/src/rules/game.Game.patches, site/src/rules/game.Game.patches_near, site/src/rules/game.Game.shades, site/src/rules/game.Game.matches, site/src/rules/game.Game.clues, site/src/rules/game.Game.stars, site/src/rules/game.Game.total_stars
  only site/src/play may use site/src/rules/game.Game.take_hint
  only site/src/play, site/src/slots may use site/src/saves.stet
  only site/src/play may use site/src/slots.stet

  // A new slot needs a key in keys.stet, and a place in the proofs in apart.stet.
  only site/src/slots, site/src/sound, site/src/notebook may use storage.slot, storage.records, Storage

ui site/
