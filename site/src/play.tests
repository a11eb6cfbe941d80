import test_tabs { css }
import ./helpers {
  carve_first_stack, go_to_level, hang, level_button, open_game, square, summary, text_of,
}

with test_tabs

test "stars are counted once, and carry on to the next tent" {
  set_time_limit(120s)
  tab = open_game()
  hang(tab, 1)
  carve_first_stack(tab)
  tab.double_click("Check my model")
  tab.reload()
  expect summary(tab) == "Tent 1|Cub: 3 stars|12 cubes|12 cubes|1 par 2"
  tab.click("Next tent")
  expect summary(tab) == "Tent 2|Cub: 3 stars|12 cubes|27 cubes|0 par 2" and tab.is_disabled("Undo")
  tab.click("Give up")
  tab.click("Show me")
  tab.click("Next tent")
  tab.reload()
  expect summary(tab) == "Tent 3|Cub: 3 stars|12 cubes|27 cubes|0 par 2"
}

test "a check that shows a new hook isn't a hint, and the header says whose the stars are" {
  set_time_limit(120s)
  tab = open_game()
  carve_first_stack(tab)
  for cube in ["2-1-1", "1-1-1"] { tab.click(square(cube)) }
  tab.click("Check my model")
  expect summary(tab) == "Tent 1|Cub: 0 stars|12 cubes|12 cubes|1 par 2"
  for cube in ["2-1-1", "1-1-1"] { tab.click(square(cube)) }
  tab.click("Check my model")
  expect text_of(tab, "#stars, h2") == "Cub: 3 stars|Solved in 1 shadow!"
  go_to_level(tab, :scout)
  expect text_of(tab, "#stars") == "Scout: 0 stars"
}

test "a new tent starts with the carving tool in hand and nothing picked out" {
  set_time_limit(120s)
  tab = open_game()
  hang(tab, 1)
  go_to_level(tab, :scout)
  hang(tab, 1)
  tab.click("Put back")
  tab.tap(css("#tent"))
  expect tab.count(css(".plan .picked-out")) > 0
  tab.tap(level_button(:cub))
  expect tab.count(css(".plan .picked-out")) == 0
    and tab.attribute("Carve", "aria-pressed") == "true"
}

test "a late yes doesn't give up a tent that another tab has just begun" {
  set_time_limit(120s)
  (first, second) = (open_game(), open_game())
  for tab in [first, second] { tab.click("Give up") }
  second.click("Show me")
  second.click("Next tent")
  first.click("Show me")
  expect text_of(first, "#number") == "Tent 2" and first.is_visible("Hint")
}
