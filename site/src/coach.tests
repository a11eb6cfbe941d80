import test_tabs { BrowserTab, css }
import ./helpers { carve_first_stack, carved_by, hang, open_game, square, text_of }
import ./rules/hooks { Hook }

with test_tabs

test "checking the wrong count says how far off it is, and costs nothing" {
  tab = open_game()
  tab.click("Check my model")
  expect text_of(tab, ".advice") == "Not yet. Your model has 15 cubes too many."
  expect text_of(tab, "#shadows") == "0 par 2"
  hang(tab, 1)
  expect text_of(tab, ".advice").starts_with("Red stripes")
}

test "a hint moves the lantern, and asking twice costs one shadow" {
  tab = open_game()
  tab.click("Hint")
  tab.click("Hint")

  // The solid block spills 21,549 square units from hook 5, and 20,409 from the next worst.
  expect text_of(tab, ".hook[aria-pressed=true]") == "5"
  expect text_of(tab, ".advice") == "Hook 5 is where your model and the hidden stack differ most."
  expect text_of(tab, "#shadows") == "1 par 2"
}

test "giving up takes a yes, and then the model can't be carved" {
  tab = open_game()
  tab.click("Give up")
  tab.click("Keep trying")
  expect tab.is_visible("Hint")
  tab.click("Give up")
  tab.click("Show me")
  expect text_of(tab, "h2") == "Here's the hidden stack" and not tab.is_visible("Hint")
  tab.click(css("#model"))
  hang(tab, 4)
  expect text_of(tab, "#cubes") == "27 cubes" and text_of(tab, "#shadows") == "0 par 2"
}

fn advice_shown(tab: BrowserTab) -> Text { text_of(tab, ".advice") }

fn switch_squares(tab: BrowserTab, cubes: [Str]) {
  for cube in cubes { tab.click(square(cube)) }
}

test "with a cube too few, the advice says to put one back, and a hint shows where" {
  set_time_limit(120s)
  tab = open_game()
  hang(tab, 2)
  carve_first_stack(tab)
  switch_squares(tab, ["3-2-2"])
  expect advice_shown(tab)
    == "Your shadows match, but you have 1 cube too few. "
      + "Put some back where they'd stay inside the shadows."
  tab.click("Hint")
  expect advice_shown(tab) == "Hook 7 is where your model and the hidden stack differ most."
  expect text_of(tab, "#shadows") == "2 par 2"
}

test "in Ranger's tent 392, the advice says when no cube can go, and leads on to a win" {
  set_time_limit(120s)
  tab = open_game(saved: carved_by(:ranger, 392, Hook.all))
  expect text_of(tab, "#cubes") == "44 cubes"
  expect advice_shown(tab).ends_with("Find what can go without leaving any blue.")
  switch_squares(tab, ["2-3-2"])
  expect advice_shown(tab)
    == "Your shadows match, but you have 1 cube too many. 3 of your cubes are in doubt. "
      + "None can go yet. Put one back, and try others."
  tab.click("Check my model")
  expect advice_shown(tab) == "Not yet. Your model has 1 cube too many."
  tab.click("Hint")
  expect advice_shown(tab) == "Your model matches from every hook, but it has 1 cube too many."
  switch_squares(tab, ["2-3-2", "2-2-2"])
  expect advice_shown(tab).ends_with("Find what can go without leaving any blue.")
  switch_squares(tab, ["2-4-2"])
  tab.click("Check my model")
  expect text_of(tab, "h2") == "Solved in 8 shadows!"
}

test "in Cub's tent 25, the advice says so after two shadows, and without clues" {
  set_time_limit(120s)
  tab = open_game(saved: carved_by(:cub, 25, [:one, :four]))
  expect text_of(tab, "#cubes") == "14 cubes"
  expect advice_shown(tab).ends_with("Try another hook, or work out what can go.")
  switch_squares(tab, ["2-2-2"])
  tab.click("Clues")
  expect advice_shown(tab)
    == "Your shadows match, but you have 1 cube too many. None can go yet. Put one back, and try others."
  switch_squares(tab, ["2-2-2", "2-1-2", "2-2-1"])
  tab.click("Check my model")
  expect text_of(tab, "#stars") == "Cub: 3 stars"
}
