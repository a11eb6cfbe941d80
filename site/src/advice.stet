// What the page says to the player. Advice draws only on shadows that the player has seen.
import ./rules/clues { Clues, lone_cells }
import ./rules/game { Game, Verdict }
import ./rules/hooks { Hook }
import ./rules/shadows { Patch }
import ./rules/shape { Cell, Shape, all_cells }

// Wherever this cube shades the wall, another of the model's cubes does too.
spec fn is_covered(cube: Cell, model: Shape, patches: [Patch]) -> Bool {
  every patch in patches {
    if patch.cells.has(cube) {
      any other in patch.cells { other != cube and model.has(other) }
    }
  }
}

spec fn can_go(cube: Cell, game: Game) -> Bool {
  game.model.has(cube)
    and every hook in game.seen { is_covered(cube, game.model, game.patches(hook)) }
}

spec fn is_dead_end(game: Game) -> Bool {
  game.model.count() > game.level().cube_count
    and (every hook in game.seen { game.matches(hook) })
    and every cube: Cell { not can_go(cube, game) }
}

spec fn says_none_can_go(words: Str) -> Bool {
  words.ends_with("None can go yet. Put one back, and try others.")
}

// `clues` are the ones that the page is showing, if any.
pub fn advice(game: Game, clues: Clues? = none) -> Text {
  claim game.is_over() or says_none_can_go(result) == is_dead_end(game)

  hook = game.lantern else return advice_with_lantern_down(game, clues)
  shades = game.shades(hook)
  if shades.has(:spill) {
    return "Red stripes are where your model blocks light that should get through. "
      + "Rub them off the wall, or tap cubes to carve them."
  }

  if shades.has(:gap) {
    return "Blue is shadow that your model is missing. Point at it to see where a cube could go back."
  }

  if game.seen.first_where(other => not game.matches(other)) is some(other) {
    return "This shadow matches, but the one from hook {other.number()} doesn't."
  }

  advice_on_count(game, clues)
}

// Undo can take the lantern down after some shadows have been counted.
fn advice_with_lantern_down(game: Game, clues: Clues?) -> Text {
  claim says_none_can_go(result) == is_dead_end(game)

  if game.seen.is_empty() {
    proof shape.counts_only_its_cubes(game.model)
    return "Pick any hook to begin. The fewer shadows you need, the better."
  }

  if game.seen.all(hook => game.matches(hook)) { return advice_on_count(game, clues) }
  "Pick any hook. A shadow that you've seen still counts, so going back to it is free."
}

fn advice_on_count(game: Game, clues: Clues?) -> Text {
  proved require every hook in game.seen { game.matches(hook) }
  claim says_none_can_go(result) == is_dead_end(game)

  extra = surplus(game)
  if extra == 0 {
    return "The count is right, and your shadows match. Check your model!"
  }

  next_step = if extra < 0 {
    "Put some back where they'd stay inside the shadows."
  } else if not has_spare_cube(game) {
    "None can go yet. Put one back, and try others."
  } else if game.seen.size < Hook.all.size {
    "Try another hook, or work out what can go."
  } else {
    "Find what can go without leaving any blue."
  }

  summary = "Your shadows match, but you have {miscount(game)}."
  if extra > 0 and clues is some(shown) {
    doubts = game.model.cubes().count(cell => shown.in_doubt.has(cell))
    verb = if doubts == 1 { "is" } else { "are" }
    return "{summary} {doubts} of your cubes {verb} in doubt. {next_step}"
  }

  "{summary} {next_step}"
}

fn has_spare_cube(game: Game) -> Bool {
  claim result == any cube: Cell { can_go(cube, game) }

  needed = game.seen.map(hook => needed_cubes(game.model, game.patches(hook)))
  game.model.cubes().any(cube => not needed.any(cubes => cubes.has(cube)))
}

// The cubes of the model that have a beam to themselves.
fn needed_cubes(model: Shape, patches: [Patch]) -> Shape {
  claim every cube: Cell {
    result.has(cube) == (model.has(cube) and not is_covered(cube, model, patches))
  }

  lone_cells(patches, Shape.of(all_cells(shape.max_side).filter(cell => not model.has(cell))))
}

fn surplus(game: Game) -> Int { game.model.count() - game.level().cube_count }

fn miscount(game: Game) -> Text {
  cubes = surplus(game).abs().with_noun("cube", "cubes")
  if surplus(game) > 0 { "{cubes} too many" } else { "{cubes} too few" }
}

pub fn about_hint(hook: Hook?, game: Game) -> Text {
  if hook is some(worst) {
    return "Hook {worst.number()} is where your model and the hidden stack differ most."
  }

  if surplus(game) == 0 { return "Your model matches from every hook. Check it!" }
  "Your model matches from every hook, but it has {miscount(game)}."
}

pub fn about_verdict(verdict: Verdict, game: Game) -> Text {
  match verdict {
    :accepted => "That's it!"
    :wrong_count => "Not yet. Your model has {miscount(game)}."
    :wrong_at_seen_hook(hook) => "Not yet. The shadow from hook {hook.number()} doesn't match."
    :wrong_at_new_hook(hook) =>
      "Not quite! It took one more shadow, from hook {hook.number()}, to show why."
  }
}
