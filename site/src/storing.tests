// Saves on the page. Reloads it, damages the browser's storage, fills that and shares it between
// tabs, and sees what's kept.
import json
import random
import test_tabs { BrowserTab, css }
import ./helpers { go_to_level, hang, open_game, square, summary, text_of }
import ./rules/game { Game }
import ./rules/known_tents { name_of }
import ./rules/levels { Level }
import ./rules/shape { all_cells }
import ./saves { SavedGame, pack }

with test_tabs

// This is written out, since it stands for what's already in players' browsers.
const old_save = `
  {"level":"cub","games":{
  "cub":{"number":7,"earlier_stars":9,"cubes":[{"x":2,"y":0,"z":1}],
    "seen":["one"],"lantern":"one","has_had_hint":false,"phase":"playing"},
  "scout":{"number":5,"earlier_stars":8,"cubes":[{"x":3,"y":1,"z":2},{"x":0,"y":0,"z":0}],
    "seen":["seven","two"],"lantern":"seven","has_had_hint":true,"phase":"playing"},
  "ranger":{"number":3,"earlier_stars":4,"cubes":[],
    "seen":[],"has_had_hint":false,"phase":"playing"}}}
  `

const old_games: List<Text> = [
  "Tent 7|Cub: 9 stars|12 cubes|1 cube|1 par 2",
  "Tent 5|Scout: 8 stars|26 cubes|2 cubes|2 par 3",
  "Tent 3|Ranger: 4 stars|42 cubes|0 cubes|0 par 4",
]

const new_games: List<Text> = [
  "Tent 1|Cub: 0 stars|12 cubes|27 cubes|0 par 2",
  "Tent 1|Scout: 0 stars|26 cubes|64 cubes|0 par 3",
  "Tent 1|Ranger: 0 stars|42 cubes|125 cubes|0 par 4",
]

fn all_games(tab: BrowserTab) -> List<Text> {
  Level.all.map(level => {
    go_to_level(tab, level)
    summary(tab)
  })
}

test "a game outlasts a reload" {
  tab = open_game()
  for number in [7, 2] { hang(tab, number) }
  tab.click(square("1-1-1"))
  tab.reload()
  expect summary(tab) == "Tent 1|Cub: 0 stars|12 cubes|26 cubes|2 par 2"
  expect text_of(tab, ".hook[aria-pressed=true]") == "2"
}

test "each level keeps its own game, and Undo doesn't reach across them" {
  set_time_limit(120s)
  tab = open_game()
  tab.click(square("1-1-1"))
  go_to_level(tab, :ranger)
  expect summary(tab) == "Tent 1|Ranger: 0 stars|42 cubes|125 cubes|0 par 4"
    and tab.is_disabled("Undo")
  go_to_level(tab, :scout)
  hang(tab, 1)
  tab.reload()
  expect summary(tab) == "Tent 1|Scout: 0 stars|26 cubes|64 cubes|1 par 3"
  go_to_level(tab, :cub)
  expect summary(tab) == "Tent 1|Cub: 0 stars|12 cubes|26 cubes|0 par 2"
}

test "two tabs play the same game, and neither undoes the other's work" {
  set_time_limit(120s)
  (first, second) = (open_game(), open_game())
  first.click(square("1-1-1"))
  second.click(square("1-1-2"))
  hang(second, 3)
  expect summary(first) == "Tent 1|Cub: 0 stars|12 cubes|25 cubes|1 par 2"
    and first.is_disabled("Undo")
}

test "the game goes on when the browser has no room to save it" {
  tab = open_game()
  tab.set_storage_full(true)
  hang(tab, 1)
  tab.click(square("1-1-1"))
  expect summary(tab) == "Tent 1|Cub: 0 stars|12 cubes|26 cubes|1 par 2"
}

test "moves that found no room are kept, and saved once there is some" {
  set_time_limit(120s)
  tab = open_game()
  hang(tab, 1)
  tab.set_storage_full(true)
  for number in [2, 3] { hang(tab, number) }
  tab.set_storage_full(false)
  tab.click(square("1-1-1"))
  tab.reload()
  expect summary(tab) == "Tent 1|Cub: 0 stars|12 cubes|26 cubes|3 par 2"
}

// A save whose Cub game has just begun.
fn cub_save(number: Int, stars: Int) -> Text {
  json.encode(SavedGame { ..pack(Game(:cub, 1)), number, earlier_stars: stars })
}

test "a save with a negative tent and score starts a new game, and doesn't replace an open one" {
  tab = open_game()
  hang(tab, 1)
  tab.store(:local, "shadows-on-the-tent-cub", cub_save(-5, -9))
  expect summary(tab) == "Tent 1|Cub: 0 stars|12 cubes|27 cubes|1 par 2"
  tab.reload()
  expect summary(tab) == "Tent 1|Cub: 0 stars|12 cubes|27 cubes|0 par 2"
}

test "a tab that slept through another's progress takes it up, and doesn't save over it" {
  set_time_limit(120s)
  tab = open_game()
  if each(false, true) { hang(tab, 1) }
  tab.store(:local, "shadows-on-the-tent-cub", cub_save(7, 9), is_heard: false)
  hang(tab, 2)
  expect summary(tab) == "Tent 7|Cub: 9 stars|12 cubes|27 cubes|0 par 2"
  tab.reload()
  expect summary(tab) == "Tent 7|Cub: 9 stars|12 cubes|27 cubes|0 par 2"
}

test "a tab that slept through a game at another level keeps its own move, and that game" {
  set_time_limit(120s)
  tab = open_game()
  go_to_level(tab, :scout)
  tab.store(:local, "shadows-on-the-tent-cub", cub_save(7, 9), is_heard: false)
  tab.click(square("1-1-1"))
  expect summary(tab) == "Tent 1|Scout: 0 stars|26 cubes|63 cubes|0 par 3"
    and tab.is_enabled("Undo")
  tab.reload()
  expect summary(tab) == "Tent 1|Scout: 0 stars|26 cubes|63 cubes|0 par 3"
  go_to_level(tab, :cub)
  expect summary(tab) == "Tent 7|Cub: 9 stars|12 cubes|27 cubes|0 par 2"
}

test "a tab that slept doesn't save over a level by switching to it" {
  set_time_limit(120s)
  tab = open_game()
  go_to_level(tab, :scout)
  tab.store(:local, "shadows-on-the-tent-cub", cub_save(7, 9), is_heard: false)
  go_to_level(tab, :cub)
  expect summary(tab) == "Tent 7|Cub: 9 stars|12 cubes|27 cubes|0 par 2"
  tab.reload()
  expect summary(tab) == "Tent 7|Cub: 9 stars|12 cubes|27 cubes|0 par 2"
}

test "a save that can't be read starts a new game" {
  tab = open_game()
  tab.store(:local, "shadows-on-the-tent", "\{\"level\": \"giant\"")
  tab.reload()
  expect summary(tab) == "Tent 1|Cub: 0 stars|12 cubes|27 cubes|0 par 2"
}

// This is written out, since it stands for what's already in players' browsers.
const old_save_with_a_win = `
  {"level":"scout","games":{
  "cub":{"number":100,"earlier_stars":250,"seen":["eight","one","five"],"lantern":"one",
    "has_had_hint":true,"phase":"solved","cubes":[
    {"x":0,"y":0,"z":0},{"x":1,"y":0,"z":0},{"x":2,"y":0,"z":0},{"x":1,"y":0,"z":1},
    {"x":2,"y":0,"z":1},{"x":1,"y":0,"z":2},{"x":0,"y":1,"z":0},{"x":1,"y":1,"z":0},
    {"x":2,"y":1,"z":0},{"x":0,"y":1,"z":1},{"x":1,"y":2,"z":0},{"x":1,"y":2,"z":1}]},
  "scout":{"number":2,"earlier_stars":1,"seen":["seven","two"],"lantern":"seven",
    "has_had_hint":false,"phase":"playing","cubes":[{"x":3,"y":1,"z":2}]}}}
  `

test "a save from an earlier version opens on the same tents, with the same stacks" {
  set_time_limit(120s)
  tab = open_game()
  tab.store(:local, "shadows-on-the-tent", old_save_with_a_win)
  tab.reload()
  expect summary(tab) == "Tent 2|Scout: 1 star|26 cubes|1 cube|2 par 3"
  expect text_of(tab, ".album .tag") == "7|2" and text_of(tab, ".hook[aria-pressed=true]") == "7"
  expect tab.attribute(square("2-3-4"), "aria-pressed") == "true"
  go_to_level(tab, :cub)
  expect summary(tab) == "Tent 100|Cub: 252 stars|12 cubes|12 cubes|3 par 2"
  expect tab.has_text(css(".ending"), "the very same stack")
}

test "a value that can't be read in Cub's old save starts only Cub again" {
  set_time_limit(120s)
  (good, bad) = each((`"lantern":"one"`, `"lantern":"nine"`), (`"x":2`, `"x":7`))
  tab = open_game(old_save: old_save.replace(good, bad))
  expect all_games(tab) == [new_games[0], old_games[1], old_games[2]]
}

test "an old save that names an unknown level opens on Cub, and keeps all three games" {
  set_time_limit(120s)
  tab = open_game(old_save: old_save.replace(`"level":"cub"`, `"level":"giant"`))
  expect summary(tab) == old_games[0] and all_games(tab) == old_games
  go_to_level(tab, :cub)
  for button in ["Give up", "Show me", "Next tent"] { tab.click(button) }
  tab.reload()
  expect summary(tab) == "Tent 8|Cub: 9 stars|12 cubes|27 cubes|0 par 2"
  expect all_games(tab)[1..] == old_games[1..]
}

// What goes in place of a few bytes. Some of these leave text that isn't JSON.
const scraps: List<Text> = ["", "7", "-", "null", `"`, "}", "\{", "]", ",", "1e999", `"a":1,"a":2,`]

test "whatever is done to one level's part of an old save, the other levels open as saved" {
  set_time_limit(240s)
  damaged = each(0..3)

  // Each game has two lines, and Ranger's are followed by the two braces that close the save.
  lines = old_save.lines()
  game = Text(lines[1 + 2 * damaged..3 + 2 * damaged].join("\n").replace("}}}", "}"))
  expect old_save.contains(game)
  tab = open_game(old_save: old_save)
  var rng = random.new(damaged)
  for scrap in scraps {
    at = rng.below(game.size - 3)
    spoiled = "{game[..at]}{scrap}{game[at + 1 + rng.below(3)..]}"
    tab.store(:local, "shadows-on-the-tent", old_save.replace(game, spoiled), is_heard: false)
    tab.reload()
    for i, shown in all_games(tab) {
      if i != damaged { expect (spoiled, shown) == (spoiled, old_games[i]) }
    }
  }
}

test "a Cub move that found no room doesn't stop Cub's saves once another tab has saved Scout" {
  set_time_limit(120s)
  (first, second) = (open_game(), open_game())
  go_to_level(second, :scout)
  hang(first, 1)
  first.set_storage_full(true)
  hang(first, 2)
  first.set_storage_full(false)
  hang(second, 3)
  hang(first, 4)
  first.click(square("1-1-1"))
  first.reload()
  expect all_games(first)[..2] == [
    "Tent 1|Cub: 0 stars|12 cubes|26 cubes|3 par 2",
    "Tent 1|Scout: 0 stars|26 cubes|64 cubes|1 par 3",
  ]
}

fn carve_one(tab: BrowserTab, level: Level, carved_before: Int) {
  tab.press_in(square(name_of(all_cells(level.side)[carved_before])), "enter")
}

fn cubes_left(level: Level, carved: Int) -> Text { "{level.side.pow(3) - carved} cubes" }

test "tabs on different levels each keep all that they had room to save, in whatever order" {
  set_time_limit(240s)
  var rng = random.new(each(0..3))
  tabs = Level.all.map(_ => open_game())
  for i, level in Level.all { go_to_level(tabs[i], level) }
  var carved = [0; 3], saved = [0; 3]
  for _ in 0..40 {
    (i, is_full) = (rng.below(3), rng.below(3) == 0)
    (tab, level) = (tabs[i], Level.all[i])
    tab.set_storage_full(is_full)
    match rng.below(6) {
      0 => {
        tab.reload()
        carved[i] = saved[i]
      }
      // Looking at another level doesn't touch its save, but it's a chance to save this one.
      1 => go_to_level(tab, Level.all[(i + 1 + rng.below(2)) % 3])
      else => {
        carve_one(tab, level, carved[i])
        carved[i] += 1
      }
    }

    go_to_level(tab, level)
    if not is_full { saved[i] = carved[i] }
    expect text_of(tab, "#cubes") == cubes_left(level, carved[i])
    tab.set_storage_full(false)
  }

  later = open_game()
  for i, level in Level.all {
    go_to_level(later, level)
    expect text_of(later, "#cubes") == cubes_left(level, saved[i])
  }
}

// What a move at this level writes, in a tab that can't see what any other is writing.
fn writes_of_a_move(level: Level) -> List<(Text, Text?)> {
  tab = open_game(old_save: old_save, browser: level.name)
  go_to_level(tab, level)
  hang(tab, 8)
  tab.stored_keys(:local).map(key => (copy key, tab.stored(:local, key)))
}

test "when all three levels save at the same moment, none loses its move" {
  set_time_limit(120s)
  tab = open_game(old_save: old_save)
  for (key, text) in Level.all.flat_map(writes_of_a_move) { tab.store(:local, key, text) }
  tab.reload()
  expect all_games(tab) == [
    "Tent 7|Cub: 9 stars|12 cubes|1 cube|2 par 2",
    "Tent 5|Scout: 8 stars|26 cubes|2 cubes|3 par 3",
    "Tent 3|Ranger: 4 stars|42 cubes|0 cubes|1 par 4",
  ]
}

test "an old save never replaces later progress, though a tab of the old version saves again" {
  set_time_limit(120s)
  tab = open_game(old_save: old_save)
  hang(tab, 2)
  tab.store(
    :local,
    "shadows-on-the-tent",
    old_save.replace(`"number":5`, `"number":6`),
    is_heard: each(true, false),
  )

  // Scout hasn't been played here, so it goes on from where the old version has got to.
  games = [
    "Tent 7|Cub: 9 stars|12 cubes|1 cube|2 par 2",
    "Tent 6|Scout: 8 stars|26 cubes|2 cubes|2 par 3",
    old_games[2],
  ]
  expect all_games(tab) == games
  tab.reload()
  expect all_games(tab) == games
}

test "a tab that slept through the old version's progress takes it up" {
  tab = open_game()
  tab.store(:local, "shadows-on-the-tent", old_save, is_heard: false)
  hang(tab, 2)
  expect summary(tab) == old_games[0]
  tab.reload()
  expect summary(tab) == old_games[0]
}

test "a damaged key starts only its own level again, and the old save doesn't come back" {
  set_time_limit(240s)
  tab = open_game(old_save: old_save)
  for level in Level.all {
    go_to_level(tab, level)
    hang(tab, 8)
  }

  played = all_games(tab)
  for i, name in ["cub", "scout", "ranger", "level"] {
    key = "shadows-on-the-tent-{name}"
    good = tab.stored(:local, key) else panic("it's been saved")
    for spoiled in [good[1..], "null", `"giant"`] {
      go_to_level(tab, :ranger)
      tab.store(:local, key, spoiled, is_heard: false)
      tab.reload()
      expect text_of(tab, "#stars").starts_with(if name == "level" { "Cub" } else { "Ranger" })
      expect all_games(tab) == List.filled_by(3, j => if j == i { new_games[j] } else { played[j] })
    }

    tab.store(:local, key, good)
  }
}

test "a level that was damaged saves again" {
  tab = open_game(old_save: old_save)
  tab.store(:local, "shadows-on-the-tent-cub", "\{")
  tab.reload()
  hang(tab, 2)
  tab.reload()
  expect summary(tab) == "Tent 1|Cub: 0 stars|12 cubes|27 cubes|1 par 2"
}

test "a level's own save opens from the text that this version writes" {
  tab = open_game(old_save: old_save)
  tab.store(:local, "shadows-on-the-tent-level", `"scout"`)
  tab.store(
    :local,
    "shadows-on-the-tent-scout",
    `
      {"number":6,"earlier_stars":11,"cubes":[{"x":3,"y":1,"z":2}],
        "seen":["four"],"lantern":"four","has_had_hint":false,"phase":"playing"}
      `,
  )
  tab.reload()
  expect summary(tab) == "Tent 6|Scout: 11 stars|26 cubes|1 cube|1 par 3"
}

// The proofs in apart.stet take this for granted.
test "a move writes only under its own level's key, and that of the level last played" {
  set_time_limit(120s)
  level = Level.all[each(0..3)]
  tab = open_game(old_save: old_save)

  // A slot that can't be read makes a spare copy when it's next saved.
  for other in Level.all { tab.store(:local, "shadows-on-the-tent-{other.name}", "\{") }
  tab.reload()
  before = Map.of(tab.stored_keys(:local), key => (copy key, tab.stored(:local, key)))
  go_to_level(tab, level)
  hang(tab, 8)
  own = "shadows-on-the-tent-{level.name}"
  written =
    tab.stored_keys(:local).filter(key => (before.get(key) else none) != tab.stored(:local, key))
  expect Set.of(written) == Set.of([own, "{own}.unread", "shadows-on-the-tent-level"])
}
