stet 56 sha384:658c0ceddce032c2ec93ad0d6c2df790ca35b82e3f3ce2910de0543e517042ed50e513aa28f6096ac7d51be6bb79e9c1

// The sites that the page may load from or send to. It checks each address against this as it runs (stet doc NEEDS, Pages).
limits site
  may connect to self

  // A view could otherwise peek at the hidden stack by making a move in a copy of the game.
  only site/src/play, site/src/saves may use site/src/rules/game.Game.hang_lantern
  only site/src/play, site/src/saves may use site/src/rules/game.Game.check
  only site/src/play, site/src/saves may use site/src/rules/game.Game.give_up
  only site/src/play may use site/src/rules/game.Game.take_hint
  only site/src/play may use site/src/saves.Saves.resume

ui site/
