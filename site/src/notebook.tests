// Reads the clues back from the page. A cube is layer-row-column, as in its square's name.
import test_tabs { BrowserTab, css, role }
import ./helpers {
  carve_first_stack, go_to_level, hang, hook_button, open_game, rub_wall_clean, square, squares,
  text_of, undo_the_only_hook,
}
import ./rules/game { Game }
import ./rules/hooks { Hook }
import ./rules/shape { Cell }

with test_tabs

fn tally(tab: BrowserTab) -> Text { text_of(tab, ".proved dd") }

fn marked_as(tab: BrowserTab, name: Str) -> Text { squares(tab, ":has([data-mark={name}])") }

// The forecast on each hook in turn, with a dash for one that has none.
fn forecasts(tab: BrowserTab) -> Text {
  shown = Hook.all.map(hook => {
    name = tab.name_of(hook_button(hook.number()))
    count = text_of(tab, ".hook[aria-label='{name}'] .forecast")
    expect name.contains("certain to settle {count} cube") == not count.is_empty()
    if count.is_empty() { "-" } else { count }
  })

  shown.join(" ")
}

fn picked_out(tab: BrowserTab) -> Text { squares(tab, ".picked-out") }

fn switch_clues(tab: BrowserTab) { tab.click(role(:switch, "Clues")) }

fn expect_no_clues(tab: BrowserTab) {
  expect tab.count(css(".symbol, .forecast")) == 0
  for word in ["sure", "doubt", "ruled out", "settle"] { expect not tab.screen().contains(word) }
}

// The first Cub tent, with just hook 3 counted.
fn expect_clues_of_hook_three(tab: BrowserTab) {
  expect tally(tab) == "9 sure|7 in doubt" and text_of(tab, "#shadows") == "1 par 2"
  expect marked_as(tab, "in_doubt") == "1-2-2 1-3-2 1-3-3 2-2-1 2-3-3 3-2-1 3-2-2"
  expect forecasts(tab) == "6 5 - 4 6 4 4 5"
  for (name, label, count) in [
    ("ruled_out", "ruled out", 11), ("sure", "sure", 9), ("in_doubt", "in doubt", 7),
  ] {
    expect tab.count(css(".plan [aria-label$=', {label}'] [data-mark={name}]")) == count
  }
}

test "the first shadow marks every square, and carves nothing" {
  set_time_limit(120s)
  tab = open_game()
  expect tab.is_checked("Clues")
  expect_no_clues(tab)
  hang(tab, 3)
  expect_clues_of_hook_three(tab)
  expect text_of(tab, "#cubes") == "27 cubes"
  expect tab.name_of(square("1-2-2")) == "Layer 1, row 2, column 2, in doubt"
  shapes = ["1-1-1", "1-1-2", "1-2-2"].map(cube => tab.attribute(square(cube, part: "path"), "d"))
  expect Set.of(shapes).size == 3
}

fn expect_model(tab: BrowserTab, cubes: Int) {
  expect text_of(tab, "#cubes") == "{cubes} cubes"
  expect_clues_of_hook_three(tab)
}

test "marks forbid no move, and no change to the model changes them" {
  set_time_limit(120s)
  tab = open_game()
  hang(tab, 3)
  expect tab.name_of(square("1-1-1")).ends_with(", sure")
  tab.click(square("1-1-1"))
  expect_model(tab, 26)
  var carved = Set<Cell>()
  rub_wall_clean(tab, :three, :cub, edit carved)
  expect_model(tab, 15)
  expect tab.name_of(square("1-1-2")).ends_with(", ruled out")
  tab.click(square("1-1-2"))
  expect_model(tab, 16)
  tab.click("Undo")
  expect_model(tab, 15)
  tab.click("Refill the block")
  expect_model(tab, 27)
  tab.reload()
  expect_model(tab, 27)
}

test "a hint gives the same clues as its hook does, and only the hint costs a star" {
  set_time_limit(120s)
  (button, stars) = each(("Hint", 2), ("Hook 5, level", 3))
  tab = open_game()
  tab.click(button)
  expect text_of(tab, ".hook.seen") == "5" and tally(tab) == "12 sure|1 in doubt"
  expect tab.count(css(".plan [data-mark=ruled_out]")) == 14
    and marked_as(tab, "in_doubt") == "1-3-2"
  expect forecasts(tab) == "1 1 0 0 - 0 1 1"
  expect tab.name_of(hook_button(1)) == "Hook 1, high, certain to settle 1 cube in doubt"
  carve_first_stack(tab)
  expect squares(tab, "[aria-pressed=true]") == marked_as(tab, "sure")
  tab.click("Check my model")
  expect text_of(tab, "#stars") == "Cub: {stars} stars"
  expect_no_clues(tab)
}

test "giving up ends the clues, and the next tent starts without any" {
  set_time_limit(120s)
  tab = open_game()
  hang(tab, 3)
  for button in ["Give up", "Show me", "Hook 2, level", "Next tent"] {
    tab.click(button)
    if button != "Give up" { expect_no_clues(tab) }
  }
}

test "a saved game opens with the clues that its shadows give" {
  set_time_limit(120s)
  var game = Game(:scout, 1)
  for hook in each([Hook.one, :three], [Hook.three, :one]) { game.hang_lantern(hook) }
  tab = open_game(saved: game)
  expect tally(tab) == "20 sure|8 in doubt" and tab.count(css(".plan [data-mark=ruled_out]")) == 36
  expect marked_as(tab, "in_doubt") == "1-2-3 1-2-4 2-1-2 2-2-2 2-2-3 2-2-4 3-1-2 3-4-3"
  expect forecasts(tab) == "- 3 - 4 3 5 2 4"
}

test "a hook that forecasts nothing can still be chosen, by a click on its forecast too" {
  set_time_limit(120s)
  tab = open_game()
  hang(tab, 5)
  tab.click(css("[aria-label^='Hook 3,'] .forecast", text: "0"))
  expect text_of(tab, ".hook.seen") == "3|5"
}

test "pointing at a hook picks out its cubes, even a carved one, and costs nothing" {
  set_time_limit(120s)
  tab = open_game()
  tab.click("Hint")
  if each(false, true) { tab.click(square("1-3-2")) }
  tab.hover(hook_button(1))
  expect picked_out(tab) == "1-3-2" and text_of(tab, "#shadows") == "1 par 2"
  for target in [hook_button(3), hook_button(5), css("h1")] {
    tab.hover(target)
    expect tab.count(css(".picked-out, .dimmed")) == 0
  }
}

test "focusing a hook picks out its cubes, and paying for it settles them" {
  set_time_limit(120s)
  tab = open_game()
  go_to_level(tab, :scout)
  tab.press("1")
  expect tally(tab) == "14 sure|21 in doubt"
  tab.press_in(hook_button(5), "tab")

  // The focus stays on hook 6, and its cubes follow the new shadow and outlast a passing mouse.
  tab.press("3")
  expect picked_out(tab) == "1-2-3 1-2-4 2-1-2 2-2-4 3-4-3"
  tab.hover(hook_button(7))
  expect tab.count(css(".picked-out")) == 2
  tab.hover(css("h1"))
  expect tab.count(css(".picked-out")) == 5 and text_of(tab, "#shadows") == "2 par 3"
  tab.press("enter")
  expect tally(tab) == "25 sure|2 in doubt" and marked_as(tab, "in_doubt") == "2-2-3 3-1-2"
  expect picked_out(tab) == ""
  tab.focus(hook_button(4))
  expect picked_out(tab) != ""
  tab.focus("Hint")
  expect picked_out(tab) == ""
}

test "the advice counts the doubts in the model, and the tally those in the block" {
  set_time_limit(120s)
  tab = open_game(saved: Game(:scout, 1))
  var carved = Set<Cell>()
  for hook in [Hook.one, :three] {
    hang(tab, hook.number())
    rub_wall_clean(tab, hook, :scout, edit carved)
  }

  expect tab.has_text(css(".advice"), "have 2 cubes too many. 8 of your cubes are in doubt.")
  tab.click(square("2-1-2"))
  expect tab.has_text(css(".advice"), "have 1 cube too many. 7 of your cubes are in doubt.")
  expect tally(tab) == "20 sure|8 in doubt"
  expect squares(tab, "[aria-pressed=false]:has([data-mark=in_doubt])") == "2-1-2"
  switch_clues(tab)
  expect tab.has_text(css(".advice"), "have 1 cube too many. Try another hook")
  expect_no_clues(tab)
}

test "Ranger's last doubts outlast all eight shadows, and are the player's to reason out" {
  set_time_limit(120s)
  tab = open_game(saved: Game(:ranger, 1))
  var carved = Set<Cell>()
  for hook in Hook.all {
    hang(tab, hook.number())
    rub_wall_clean(tab, hook, :ranger, edit carved)
  }

  doubts = "2-4-2 2-4-3 3-3-2 3-3-3 3-4-2 3-4-3 4-3-2"
  expect text_of(tab, "#cubes") == "44 cubes" and tally(tab) == "37 sure|7 in doubt"
  expect marked_as(tab, "in_doubt") == doubts and forecasts(tab) == "- - - - - - - -"
  for cube in ["3-4-2", "3-4-3"] { tab.click(square(cube)) }
  expect text_of(tab, ".tag:not(.matched)") == "4|8" and text_of(tab, ".advice").starts_with("Blue")
  expect tally(tab) == "37 sure|7 in doubt" and marked_as(tab, "in_doubt") == doubts
  for cube in ["3-4-2", "3-4-3", "2-4-2", "3-3-2"] { tab.click(square(cube)) }
  tab.click("Check my model")
  expect text_of(tab, "h2") == "Solved in 8 shadows!"
}

test "the switch hides the clues on every level, outlasts a reload, and leaves Undo alone" {
  set_time_limit(120s)
  tab = open_game()
  hang(tab, 3)
  tab.click(square("1-1-1"))
  switch_clues(tab)
  tab.hover(hook_button(1))
  tab.focus(hook_button(2))
  expect_no_clues(tab)
  expect tab.count(css(".picked-out, .dimmed")) == 0
  tab.click("Undo")
  expect text_of(tab, "#cubes") == "27 cubes"
  undo_the_only_hook(tab)
  go_to_level(tab, :scout)
  hang(tab, 1)
  tab.reload()
  expect not tab.is_checked("Clues")
  expect_no_clues(tab)
  go_to_level(tab, :cub)
  switch_clues(tab)
  expect_clues_of_hook_three(tab)
}

fn saved_games(tab: BrowserTab) -> List<(Text, Text?)> {
  keys = tab.stored_keys(:local).filter(key => key != "shadows-on-the-tent-clues")
  keys.map(key => (copy key, tab.stored(:local, key)))
}

test "switching isn't a move, so it saves no game and leaves the last answer and the keys" {
  set_time_limit(120s)
  tab = open_game()
  switch_clues(tab)
  expect saved_games(tab).is_empty()

  // The hint will choose this hook, so it won't be a step.
  hang(tab, 5)
  for cube in ["1-1-1", "1-1-2"] { tab.click(square(cube)) }
  for button in ["Undo", "Hint"] { tab.click(button) }
  (saved, answer) = (saved_games(tab), text_of(tab, ".news"))
  for _ in 0..2 {
    switch_clues(tab)
    expect saved_games(tab) == saved and text_of(tab, ".news") == answer
  }

  expect tab.is_focused("Clues") and answer.starts_with("Hook 5")
  for key in ["ctrl+shift+z", "3"] { tab.press(key) }
  expect text_of(tab, "#cubes, #shadows") == "25 cubes|2 par 2"
}

test "clues are on if their setting can't be read, and can be switched off again" {
  set_time_limit(120s)
  tab = open_game()
  hang(tab, 3)
  tab.store(:local, "shadows-on-the-tent-clues", each("", "fals", "0", "null", `"false"`))
  tab.reload()
  expect_clues_of_hook_three(tab)
  switch_clues(tab)
  tab.reload()
  expect_no_clues(tab)
}

test "the switch works when the browser has no room to save it" {
  set_time_limit(120s)
  tab = open_game()
  hang(tab, 3)
  tab.set_storage_full(true)
  switch_clues(tab)
  expect_no_clues(tab)
  switch_clues(tab)
  expect_clues_of_hook_three(tab)
}

test "two tabs share the switch and the clues, and switching in one leaves the other's Undo" {
  set_time_limit(120s)
  (first, second) = (open_game(), open_game())
  hang(second, 3)
  expect_clues_of_hook_three(first)
  first.click(square("1-1-1"))
  switch_clues(second)
  expect_no_clues(first)
  expect not first.is_checked("Clues") and first.is_enabled("Undo")
}
