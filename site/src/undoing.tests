// Undo and Redo on the page. A cube is layer-row-column, as in its square's name.
import test_tabs { BrowserTab, TestColor, css }
import ./helpers {
  carve_first_stack, hang, open_game, plan_square, rub_wall_clean, squares, tent_color, text_of,
}
import ./rules/hooks { Hook }
import ./rules/shape { Cell }

with test_tabs

// Such as "hook 3, 64 cubes" or "down, 27 cubes".
fn whereabouts(tab: BrowserTab) -> Text {
  hook = text_of(tab, ".hook[aria-pressed=true]")
  expect text_of(tab, ".album [aria-pressed=true] .tag") == hook
  expect tab.is_visible(css(".invitation")) == hook.is_empty()
  "{if hook.is_empty() { "down" } else { "hook {hook}" }}, {text_of(tab, "#cubes")}"
}

fn has_no_steps(tab: BrowserTab) -> Bool { tab.is_disabled("Undo") and tab.is_disabled("Redo") }

// Clicks each button, or presses each key, and says where each one leads.
fn after_clicks(tab: BrowserTab, button: Str, times: Int) -> List<Text> {
  List.filled_by(times, _ => {
    tab.click(button)
    whereabouts(tab)
  })
}

fn after_keys(tab: BrowserTab, key: Str, times: Int) -> List<Text> {
  List.filled_by(times, _ => {
    tab.press(key)
    whereabouts(tab)
  })
}

fn wall_colors(tab: BrowserTab) -> List<TestColor> {
  List.filled_by(16, i => tent_color(tab, F64(200 + i % 4 * 80), F64(156 + i / 4 * 80)))
}

// The first Scout tent, with hooks 1 and 3 counted and the lantern on 3.
fn open_scout() -> BrowserTab {
  tab = open_game()
  tab.click("Scout 4×4×4")
  for number in [1, 3] { hang(tab, number) }
  tab.reload()
  expect whereabouts(tab) == "hook 3, 64 cubes" and has_no_steps(tab)
  tab
}

test "Undo takes the lantern back to its last hook, Redo moves it again, and the wall follows" {
  set_time_limit(120s)
  tab = open_scout()
  from_three = wall_colors(tab)
  hang(tab, 1)
  from_one = wall_colors(tab)
  expect from_one != from_three
  expect after_clicks(tab, "Undo", 1) == ["hook 3, 64 cubes"] and tab.is_disabled("Undo")
  expect wall_colors(tab) == from_three
  expect after_clicks(tab, "Redo", 1) == ["hook 1, 64 cubes"] and wall_colors(tab) == from_one
}

test "rubs and moves of the lantern are one sequence, by the buttons and by the keys" {
  set_time_limit(120s)
  tab = open_scout()
  var carved = Set<Cell>()
  for (hook, cubes) in [(Hook.one, 35), (Hook.three, 28)] {
    hang(tab, hook.number())
    rub_wall_clean(tab, hook, :scout, edit carved)
    expect text_of(tab, "#cubes") == "{cubes} cubes"
  }

  back: List<Text> = [
    "hook 3, 35 cubes", "hook 1, 35 cubes", "hook 1, 64 cubes", "hook 3, 64 cubes",
  ]
  forth: List<Text> = [
    "hook 1, 64 cubes", "hook 1, 35 cubes", "hook 3, 35 cubes", "hook 3, 28 cubes",
  ]
  expect after_clicks(tab, "Undo", 4) == back and tab.is_disabled("Undo")
  expect after_clicks(tab, "Redo", 4) == forth and tab.is_disabled("Redo")
  expect after_keys(tab, "ctrl+z", 4) == back
  expect after_keys(tab, "ctrl+shift+z", 4) == forth
}

test "a key and a card each make a step, and choosing the lantern's own hook doesn't" {
  set_time_limit(120s)
  tab = open_scout()
  tab.press("1")
  tab.click("Shadow from hook 3, not matched")
  hang(tab, 3)
  tab.press("3")
  expect after_clicks(tab, "Undo", 2) == ["hook 1, 64 cubes", "hook 3, 64 cubes"]
  expect tab.is_disabled("Undo")
}

test "choosing the lantern's own hook leaves Redo alone, and choosing another ends it" {
  set_time_limit(120s)
  tab = open_scout()
  tab.click(plan_square("1-1-1"))
  tab.click("Undo")
  hang(tab, 3)
  expect after_clicks(tab, "Redo", 1) == ["hook 3, 63 cubes"]
  tab.click("Undo")
  hang(tab, 1)
  expect whereabouts(tab) == "hook 1, 64 cubes" and tab.is_disabled("Redo")
}

test "a reload gives the game as Undo left it, with no steps" {
  set_time_limit(120s)
  tab = open_scout()
  hang(tab, 1)
  tab.click(plan_square("1-1-1"))
  hang(tab, 3)
  tab.click("Undo")
  tab.reload()
  expect whereabouts(tab) == "hook 1, 63 cubes" and has_no_steps(tab)
}

test "once the game is over, the keys for Undo and Redo do nothing" {
  set_time_limit(120s)
  tab = open_scout()
  hang(tab, 1)
  tab.click(plan_square("1-1-1"))

  // This leaves something to redo.
  if each(false, true) {
    for key in ["2", "ctrl+z"] { tab.press(key) }
  }

  for button in ["Give up", "Show me"] { tab.click(button) }
  hang(tab, 3)
  for key in ["ctrl+z", "ctrl+shift+z"] {
    expect after_keys(tab, key, 1) == ["hook 3, 63 cubes"] and tab.is_visible("Next tent")
  }
}

test "a check is a step just when it moves the lantern, and Undo clears its answer" {
  set_time_limit(120s)
  tab = open_game()
  for number in [3, 5] { hang(tab, number) }
  tab.reload()
  carve_first_stack(tab)
  for cube in ["1-1-1", "1-1-2"] { tab.click(plan_square(cube)) }
  model = squares(tab, "[aria-pressed=true]")
  expect after_clicks(tab, "Check my model", 1) == ["hook 3, 12 cubes"]
  expect text_of(tab, ".news") == "Not yet. The shadow from hook 3 doesn't match."
  expect after_clicks(tab, "Undo", 1) == ["hook 5, 12 cubes"] and tab.count(css(".news")) == 0
  expect squares(tab, "[aria-pressed=true]") == model
  expect after_clicks(tab, "Undo", 1) == ["hook 5, 11 cubes"]
  tab.click("Check my model")
  expect text_of(tab, ".news") == "Not yet. Your model has 1 cube too few."
  expect after_clicks(tab, "Redo", 1) == ["hook 5, 12 cubes"] and tab.count(css(".news")) == 0
  expect after_clicks(tab, "Redo", 1) == ["hook 3, 12 cubes"]
}
