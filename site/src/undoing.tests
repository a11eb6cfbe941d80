// Undo and Redo on the page. A cube is layer-row-column, as in its square's name.
import json
import random { Rng }
import test_tabs { BrowserTab, TestColor, css }
import ./helpers {
  carve_first_stack, go_to_level, hang, open_game, rub_wall_clean, square, squares, tent_color,
  text_of, whereabouts,
}
import ./rules/game { Game }
import ./rules/hooks { Hook }
import ./rules/known_tents { known_stack }
import ./rules/levels { Level }
import ./rules/shape { Cell }
import ./saves { pack }

with test_tabs

fn has_no_steps(tab: BrowserTab) -> Bool { tab.is_disabled("Undo") and tab.is_disabled("Redo") }

// Clicks each button, or presses each key, and says where each one leads.
fn after_clicks(tab: BrowserTab, button: Str, times: Int) -> List<Text> {
  List.filled_by(times, _ => {
    tab.click(button)
    whereabouts(tab)
  })
}

fn after_keys(tab: BrowserTab, key: Str, times: Int) -> List<Text> {
  List.filled_by(times, _ => {
    tab.press(key)
    whereabouts(tab)
  })
}

fn wall_colors(tab: BrowserTab) -> List<TestColor> {
  List.filled_by(16, i => tent_color(tab, F64(200 + i % 4 * 80), F64(156 + i / 4 * 80)))
}

// The first Scout tent, with hooks 1 and 3 counted and the lantern on 3.
fn open_scout() -> BrowserTab {
  tab = open_game()
  go_to_level(tab, :scout)
  for number in [1, 3] { hang(tab, number) }
  tab.reload()
  expect whereabouts(tab) == "hook 3, 64 cubes" and has_no_steps(tab)
  tab
}

test "Undo takes the lantern back to its last hook, Redo moves it again, and the wall follows" {
  set_time_limit(120s)
  tab = open_scout()
  from_three = wall_colors(tab)
  hang(tab, 1)
  from_one = wall_colors(tab)
  expect from_one != from_three
  expect after_clicks(tab, "Undo", 1) == ["hook 3, 64 cubes"] and tab.is_disabled("Undo")
  expect wall_colors(tab) == from_three
  expect after_clicks(tab, "Redo", 1) == ["hook 1, 64 cubes"] and wall_colors(tab) == from_one
}

test "rubs and moves of the lantern are one sequence, by the buttons and by the keys" {
  set_time_limit(120s)
  tab = open_scout()
  var carved = Set<Cell>()
  for (hook, cubes) in [(Hook.one, 35), (Hook.three, 28)] {
    hang(tab, hook.number())
    rub_wall_clean(tab, hook, :scout, edit carved)
    expect text_of(tab, "#cubes") == "{cubes} cubes"
  }

  back: List<Text> = [
    "hook 3, 35 cubes", "hook 1, 35 cubes", "hook 1, 64 cubes", "hook 3, 64 cubes",
  ]
  forth: List<Text> = [
    "hook 1, 64 cubes", "hook 1, 35 cubes", "hook 3, 35 cubes", "hook 3, 28 cubes",
  ]
  expect after_clicks(tab, "Undo", 4) == back and tab.is_disabled("Undo")
  expect after_clicks(tab, "Redo", 4) == forth and tab.is_disabled("Redo")
  expect after_keys(tab, "ctrl+z", 4) == back
  expect after_keys(tab, "ctrl+shift+z", 4) == forth
}

test "a key and a card each make a step, and choosing the lantern's own hook doesn't" {
  set_time_limit(120s)
  tab = open_scout()
  tab.press("1")
  tab.click("Shadow from hook 3, not matched")
  hang(tab, 3)
  tab.press("3")
  expect after_clicks(tab, "Undo", 2) == ["hook 1, 64 cubes", "hook 3, 64 cubes"]
  expect tab.is_disabled("Undo")
}

test "choosing the lantern's own hook leaves Redo alone, and choosing another ends it" {
  set_time_limit(120s)
  tab = open_scout()
  tab.click(square("1-1-1"))
  tab.click("Undo")
  hang(tab, 3)
  expect after_clicks(tab, "Redo", 1) == ["hook 3, 63 cubes"]
  tab.click("Undo")
  hang(tab, 1)
  expect whereabouts(tab) == "hook 1, 64 cubes" and tab.is_disabled("Redo")
}

test "a reload gives the game as Undo left it, with no steps" {
  set_time_limit(120s)
  tab = open_scout()
  hang(tab, 1)
  tab.click(square("1-1-1"))
  hang(tab, 3)
  tab.click("Undo")
  tab.reload()
  expect whereabouts(tab) == "hook 1, 63 cubes" and has_no_steps(tab)
}

test "once the game is over, the keys for Undo and Redo do nothing" {
  set_time_limit(120s)
  tab = open_scout()
  hang(tab, 1)
  tab.click(square("1-1-1"))

  // This leaves something to redo.
  if each(false, true) {
    for key in ["2", "ctrl+z"] { tab.press(key) }
  }

  for button in ["Give up", "Show me"] { tab.click(button) }
  hang(tab, 3)
  for key in ["ctrl+z", "ctrl+shift+z"] {
    expect after_keys(tab, key, 1) == ["hook 3, 63 cubes"] and tab.is_visible("Next tent")
  }
}

test "a check is a step just when it moves the lantern, and Undo clears its answer" {
  set_time_limit(120s)
  tab = open_game()
  for number in [3, 5] { hang(tab, number) }
  tab.reload()
  carve_first_stack(tab)
  for cube in ["1-1-1", "1-1-2"] { tab.click(square(cube)) }
  model = squares(tab, "[aria-pressed=true]")
  expect after_clicks(tab, "Check my model", 1) == ["hook 3, 12 cubes"]
  expect text_of(tab, ".news") == "Not yet. The shadow from hook 3 doesn't match."
  expect after_clicks(tab, "Undo", 1) == ["hook 5, 12 cubes"] and tab.count(css(".news")) == 0
  expect squares(tab, "[aria-pressed=true]") == model
  expect after_clicks(tab, "Undo", 1) == ["hook 5, 11 cubes"]
  tab.click("Check my model")
  expect text_of(tab, ".news") == "Not yet. Your model has 1 cube too few."
  expect after_clicks(tab, "Redo", 1) == ["hook 5, 12 cubes"] and tab.count(css(".news")) == 0
  expect after_clicks(tab, "Redo", 1) == ["hook 3, 12 cubes"]
}

test "Undo takes down the first lantern and refunds nothing, even after a reload" {
  set_time_limit(120s)
  (button, stars) = each(("Hook 5, level", 3), ("Hint", 2))
  tab = open_game()
  bare_wall = wall_colors(tab)
  tab.click(button)
  expect after_clicks(tab, "Undo", 1) == ["down, 27 cubes"] and tab.count(css(".news")) == 0
  expect after_clicks(tab, "Redo", 1) == ["hook 5, 27 cubes"] and wall_colors(tab) != bare_wall
  tab.click("Undo")
  for is_reloaded in [false, true] {
    if is_reloaded { tab.reload() }
    expect whereabouts(tab) == "down, 27 cubes" and wall_colors(tab) == bare_wall
    expect text_of(tab, "#shadows, .proved dd") == "1 par 2|12 sure|1 in doubt"
    expect text_of(tab, ".album .tag") == "5" and tab.is_disabled("Lantern's view")
    expect tab.has_text(css(".advice"), "still counts")
  }

  carve_first_stack(tab)
  tab.click("Check my model")
  expect text_of(tab, "#stars, h2") == "Cub: {stars} stars|Solved in 1 shadow!"
}

test "looking from every hook and undoing each look still costs eight shadows" {
  set_time_limit(120s)
  tab = open_game()
  for number in 1..=8 {
    for key in ["{number}", "ctrl+z"] { tab.press(key) }
  }

  expect whereabouts(tab) == "down, 27 cubes" and text_of(tab, "#shadows") == "8 par 2"
}

test "another tab follows an Undo, and forgets its own steps" {
  set_time_limit(120s)
  (first, second) = (open_game(), open_game())
  first.click(square("1-1-1"))
  hang(second, 3)
  expect whereabouts(first) == "hook 3, 26 cubes" and has_no_steps(first)
  second.click("Undo")
  expect whereabouts(first) == "down, 26 cubes" and has_no_steps(first)
  expect after_clicks(second, "Redo", 1) == ["hook 3, 26 cubes"]
  expect whereabouts(first) == "hook 3, 26 cubes" and has_no_steps(first)
}

test "an Undo in a tab that slept through another's progress doesn't save over it" {
  set_time_limit(120s)
  tab = open_game()
  hang(tab, 3)
  var newer = Game(:cub, 1)
  for hook in [Hook.three, :five] { newer.hang_lantern(hook) }
  tab.store(:local, "shadows-on-the-tent-cub", json.encode(pack(newer)), is_heard: false)
  expect after_clicks(tab, "Undo", 1) == ["hook 5, 27 cubes"] and has_no_steps(tab)
}

test "the lantern's steps don't reach into another level or the next tent" {
  set_time_limit(120s)
  tab = open_game()
  for key in ["1", "2", "ctrl+z"] { tab.press(key) }
  for level in [Level.scout, :cub] { go_to_level(tab, level) }
  expect whereabouts(tab) == "hook 1, 27 cubes" and has_no_steps(tab)
  hang(tab, 2)
  for button in ["Give up", "Show me", "Hook 4, high", "Next tent"] { tab.click(button) }
  expect after_keys(tab, "ctrl+z", 1) == ["down, 27 cubes"] and has_no_steps(tab)
}

type Move = hang | switch_square | hint | check | undo | redo | no_step | reload

const deck: List<Move> = [
  :hang, :hang, :hang, :switch_square, :switch_square, :hint, :check, :check, :undo, :undo, :undo,
  :undo, :undo, :undo, :redo, :redo, :redo, :redo, :no_step,
]

fn make_move(tab: BrowserTab, move: Move, edit rng: Rng) {
  match move {
    :hang => tab.press("{1 + rng.below(3)}")
    :switch_square => tab.click(square("{1 + rng.below(2)}-1-1"))
    :hint => tab.click("Hint")
    :check => tab.click("Check my model")
    :undo => tab.press("ctrl+z")
    :redo => tab.press("ctrl+shift+z")
    :no_step => {
      tab.press("a")
      for switch in ["Clues", "Sound"] { tab.click(switch) }
    }
    :reload => tab.reload()
  }
}

// The lantern, and the model cube by cube.
fn place(tab: BrowserTab) -> Text { "{whereabouts(tab)}: {squares(tab, "[aria-pressed=true]")}" }

// The slow model lists every place that the player has been, and keeps a finger on one of them.
test "in drawn orders of moves, Undo and Redo walk a plain list of places" {
  set_time_limit(240s)
  var rng = random.new(each<u64>(1, 2, 3, 4))

  // One cube stays out of place, so a check may move the lantern but never ends the game.
  var game = Game(:cub, 1), model = known_stack(:cub, 1)
  model.set(Cell { x: 2, y: 2, z: 0 }, false)
  model.set(Cell { x: 0, y: 2, z: 0 }, true)
  game.rework(model)
  tab = open_game(saved: game)
  var moves = deck + deck + [:reload]
  rng.shuffle(edit moves)

  // A shuffle seldom goes far back, so each session ends with a long way there and back.
  moves += [:hang, :switch_square, :check, :hang, :hint]
  moves += List.filled(8, Move.undo) + List.filled(8, Move.redo)
  var places: List<Text> = [place(tab)], finger = 0
  for move in moves {
    shadows = text_of(tab, "#shadows")
    make_move(tab, move, edit rng)
    reached = place(tab)
    match move {
      :undo => finger = max(finger - 1, 0)
      :redo => finger = min(finger + 1, places.size - 1)
      :no_step => {}
      :reload => {
        places = [places[finger]]
        finger = 0
      }
      else => if reached != places[finger] {
        places = places[..finger + 1] + [reached]
        finger += 1
      }
    }

    expect reached == places[finger]
    expect tab.is_enabled("Undo") == (finger > 0)
    expect tab.is_enabled("Redo") == (finger < places.size - 1)
    if move is not :hang | :hint | :check { expect text_of(tab, "#shadows") == shadows }
  }
}
