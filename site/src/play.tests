import json
import test_tabs { BrowserTab, css, open_tab }
import ./helpers { carve_first_stack, go_to_level, hang, level_button, open_game, square, text_of }
import ./rules/game { Game }
import ./saves { SavedGame }

with test_tabs

fn summary(tab: BrowserTab) -> Text { text_of(tab, "#number, #stars, .tally div:not(.proved) dd") }

test "a game outlasts a reload" {
  tab = open_game()
  for number in [7, 2] { hang(tab, number) }
  tab.click(square("1-1-1"))
  tab.reload()
  expect summary(tab) == "Tent 1|Cub: 0 stars|12 cubes|26 cubes|2 par 2"
  expect text_of(tab, ".hook[aria-pressed=true]") == "2"
}

test "each level keeps its own game, and Undo doesn't reach across them" {
  set_time_limit(120s)
  tab = open_game()
  tab.click(square("1-1-1"))
  go_to_level(tab, :ranger)
  expect summary(tab) == "Tent 1|Ranger: 0 stars|42 cubes|125 cubes|0 par 4"
    and tab.is_disabled("Undo")
  go_to_level(tab, :scout)
  hang(tab, 1)
  tab.reload()
  expect summary(tab) == "Tent 1|Scout: 0 stars|26 cubes|64 cubes|1 par 3"
  go_to_level(tab, :cub)
  expect summary(tab) == "Tent 1|Cub: 0 stars|12 cubes|26 cubes|0 par 2"
}

test "stars are counted once, and carry on to the next tent" {
  set_time_limit(120s)
  tab = open_game()
  hang(tab, 1)
  carve_first_stack(tab)
  tab.double_click("Check my model")
  tab.reload()
  expect summary(tab) == "Tent 1|Cub: 3 stars|12 cubes|12 cubes|1 par 2"
  tab.click("Next tent")
  expect summary(tab) == "Tent 2|Cub: 3 stars|12 cubes|27 cubes|0 par 2" and tab.is_disabled("Undo")
  tab.click("Give up")
  tab.click("Show me")
  tab.click("Next tent")
  tab.reload()
  expect summary(tab) == "Tent 3|Cub: 3 stars|12 cubes|27 cubes|0 par 2"
}

test "a check that shows a new hook isn't a hint, and the header says whose the stars are" {
  set_time_limit(120s)
  tab = open_game()
  carve_first_stack(tab)
  for cube in ["2-1-1", "1-1-1"] { tab.click(square(cube)) }
  tab.click("Check my model")
  expect summary(tab) == "Tent 1|Cub: 0 stars|12 cubes|12 cubes|1 par 2"
  for cube in ["2-1-1", "1-1-1"] { tab.click(square(cube)) }
  tab.click("Check my model")
  expect text_of(tab, "#stars, h2") == "Cub: 3 stars|Solved in 1 shadow!"
  go_to_level(tab, :scout)
  expect text_of(tab, "#stars") == "Scout: 0 stars"
}

test "two tabs play the same game, and neither undoes the other's work" {
  set_time_limit(120s)
  (first, second) = (open_game(), open_game())
  first.click(square("1-1-1"))
  second.click(square("1-1-2"))
  hang(second, 3)
  expect summary(first) == "Tent 1|Cub: 0 stars|12 cubes|25 cubes|1 par 2"
    and first.is_disabled("Undo")
}

test "a save that can't be read starts a new game" {
  tab = open_game()
  tab.store(:local, "shadows-on-the-tent", "\{\"level\": \"giant\"")
  tab.reload()
  expect summary(tab) == "Tent 1|Cub: 0 stars|12 cubes|27 cubes|0 par 2"
}

test "a new tent starts with the carving tool in hand and nothing marked" {
  set_time_limit(120s)
  tab = open_game()
  hang(tab, 1)
  go_to_level(tab, :scout)
  hang(tab, 1)
  tab.click("Put back")
  tab.tap(css("#tent"))
  expect tab.count(css(".plan .marked")) > 0
  tab.tap(level_button(:cub))
  expect tab.count(css(".plan .marked")) == 0 and tab.attribute("Carve", "aria-pressed") == "true"
}

test "a late yes doesn't give up a tent that another tab has just begun" {
  set_time_limit(120s)
  (first, second) = (open_game(), open_game())
  for tab in [first, second] { tab.click("Give up") }
  second.click("Show me")
  second.click("Next tent")
  first.click("Show me")
  expect text_of(first, "#number") == "Tent 2" and first.is_visible("Hint")
}

test "the game goes on when the browser has no room to save it" {
  tab = open_game()
  tab.set_storage_full(true)
  hang(tab, 1)
  tab.click(square("1-1-1"))
  expect summary(tab) == "Tent 1|Cub: 0 stars|12 cubes|26 cubes|1 par 2"
}

// This is written out, since it stands for what's already in players' browsers.
const earlier_save = `
  {"level":"scout","games":{
  "cub":{"number":100,"earlier_stars":250,"seen":["eight","one","five"],"lantern":"one",
    "has_had_hint":true,"phase":"solved","cubes":[
    {"x":0,"y":0,"z":0},{"x":1,"y":0,"z":0},{"x":2,"y":0,"z":0},{"x":1,"y":0,"z":1},
    {"x":2,"y":0,"z":1},{"x":1,"y":0,"z":2},{"x":0,"y":1,"z":0},{"x":1,"y":1,"z":0},
    {"x":2,"y":1,"z":0},{"x":0,"y":1,"z":1},{"x":1,"y":2,"z":0},{"x":1,"y":2,"z":1}]},
  "scout":{"number":2,"earlier_stars":1,"seen":["seven","two"],"lantern":"seven",
    "has_had_hint":false,"phase":"playing","cubes":[{"x":3,"y":1,"z":2}]}}}
  `

test "a save from an earlier version opens on the same tents, with the same stacks" {
  set_time_limit(120s)
  tab = open_game()
  tab.store(:local, "shadows-on-the-tent", earlier_save)
  tab.reload()
  expect summary(tab) == "Tent 2|Scout: 1 star|26 cubes|1 cube|2 par 3"
  expect text_of(tab, ".album .tag") == "7|2" and text_of(tab, ".hook[aria-pressed=true]") == "7"
  expect tab.attribute(square("2-3-4"), "aria-pressed") == "true"
  go_to_level(tab, :cub)
  expect summary(tab) == "Tent 100|Cub: 252 stars|12 cubes|12 cubes|3 par 2"
  expect tab.has_text(css(".ending"), "the very same stack")
}

// A save whose Cub game has just begun.
fn cub_save(number: Int, stars: Int) -> Text {
  json.encode(SavedGame { ..pack(Game(:cub, 1)), number, earlier_stars: stars })
}

test "a save with a negative tent and score starts a new game, and doesn't replace an open one" {
  tab = open_game()
  hang(tab, 1)
  tab.store(:local, "shadows-on-the-tent-cub", cub_save(-5, -9))
  expect summary(tab) == "Tent 1|Cub: 0 stars|12 cubes|27 cubes|1 par 2"
  tab.reload()
  expect summary(tab) == "Tent 1|Cub: 0 stars|12 cubes|27 cubes|0 par 2"
}

test "a tab that slept through another's progress takes it up, and doesn't save over it" {
  set_time_limit(120s)
  tab = open_game()
  if each(false, true) { hang(tab, 1) }
  tab.store(:local, "shadows-on-the-tent-cub", cub_save(7, 9), is_heard: false)
  hang(tab, 2)
  expect summary(tab) == "Tent 7|Cub: 9 stars|12 cubes|27 cubes|0 par 2"
  tab.reload()
  expect summary(tab) == "Tent 7|Cub: 9 stars|12 cubes|27 cubes|0 par 2"
}

test "a tab that slept through a game at another level keeps its own move, and that game" {
  set_time_limit(120s)
  tab = open_game()
  go_to_level(tab, :scout)
  tab.store(:local, "shadows-on-the-tent-cub", cub_save(7, 9), is_heard: false)
  tab.click(square("1-1-1"))
  expect summary(tab) == "Tent 1|Scout: 0 stars|26 cubes|63 cubes|0 par 3"
    and tab.is_enabled("Undo")
  tab.reload()
  expect summary(tab) == "Tent 1|Scout: 0 stars|26 cubes|63 cubes|0 par 3"
  go_to_level(tab, :cub)
  expect summary(tab) == "Tent 7|Cub: 9 stars|12 cubes|27 cubes|0 par 2"
}

test "a tab that slept doesn't save over a level by switching to it" {
  set_time_limit(120s)
  tab = open_game()
  go_to_level(tab, :scout)
  tab.store(:local, "shadows-on-the-tent-cub", cub_save(7, 9), is_heard: false)
  go_to_level(tab, :cub)
  expect summary(tab) == "Tent 7|Cub: 9 stars|12 cubes|27 cubes|0 par 2"
  tab.reload()
  expect summary(tab) == "Tent 7|Cub: 9 stars|12 cubes|27 cubes|0 par 2"
}

test "moves that found no room are kept, and saved once there is some" {
  set_time_limit(120s)
  tab = open_game()
  hang(tab, 1)
  tab.set_storage_full(true)
  for number in [2, 3] { hang(tab, number) }
  tab.set_storage_full(false)
  tab.click(square("1-1-1"))
  tab.reload()
  expect summary(tab) == "Tent 1|Cub: 0 stars|12 cubes|26 cubes|3 par 2"
}
