import test_tabs { BrowserTab, css }
import ./helpers {
  carved_by, go_to_level, hang, hook_button, level_button, open_game, rub_wall_clean, square,
  summary, text_of,
}
import ./rules/game { Game }
import ./rules/hooks { Hook }
import ./rules/levels { Level }
import ./rules/shape { Cell }

with test_tabs

test "the first tent goes as README.md shows" {
  set_time_limit(120s)
  tab = open_game()
  expect summary(tab) == "Tent 1|Cub: 0 stars|12 cubes|27 cubes|0 par 2"
  hang(tab, 2)
  expect text_of(tab, "#shadows, .proved dd") == "1 par 2|10 sure|4 in doubt"
  var carved = Set<Cell>()
  rub_wall_clean(tab, :two, :cub, edit carved)
  expect text_of(tab, "#cubes") == "14 cubes"
  expect text_of(tab, ".advice").starts_with("Your shadows match, but you have 2 cubes too many.")
  expect text_of(tab, "[aria-label^='Hook 4,'] .forecast") == "4"
  hang(tab, 4)
  rub_wall_clean(tab, :four, :cub, edit carved)
  expect text_of(tab, "#cubes") == "12 cubes"
  expect text_of(tab, ".advice") == "The count is right, and your shadows match. Check your model!"
  tab.click("Check my model")
  expect text_of(tab, "#stars, h2") == "Cub: 3 stars|Solved in 2 shadows!"
  tab.click("Next tent")
  expect summary(tab) == "Tent 2|Cub: 3 stars|12 cubes|27 cubes|0 par 2"
}

test "a level's button gives the size of its block, except on a phone" {
  tab = open_game()
  expect Level.all.map(level => tab.name_of(level_button(level)))
    == ["Cub 3×3×3", "Scout 4×4×4", "Ranger 5×5×5"]
  tab.resize(390, 800)
  expect Level.all.map(level => tab.name_of(level_button(level))) == ["Cub", "Scout", "Ranger"]
}

test "the largest game fits a phone, with the advice in sight" {
  set_time_limit(120s)
  tab = open_game()
  tab.resize(360, 740)
  go_to_level(tab, :ranger)
  for number in 1..=8 { hang(tab, number) }
  expect not tab.overflows_horizontally(css("html"))
  advice = tab.bounding_box(css(".advice"))
  expect advice.y + advice.height <= 740.0
}

test "a phone shows the whole model above the advice, and a small tablet shows Check" {
  set_time_limit(120s)
  (width, height) = each((390, 800), (1024, 600))
  tab = open_game()
  go_to_level(tab, :ranger)
  for number in 1..=8 { tab.press("{number}") }
  tab.resize(width, height)
  (model, check) = (tab.bounding_box(css("#model")), tab.bounding_box("Check my model"))
  expect model.y + model.height <= tab.bounding_box(css(".advice")).y
  expect check.y + check.height <= F64(height)
}

const small_windows = [(390, 800), (412, 860), (768, 1024), (1024, 600), (1180, 740)]

const needed_to_play: List<Text> = [
  "header", ".stage", ".album", ".tally", "#model", ".tools", ".coach",
]

// The hooks lie over the tent's floor, and the advice, Hint and Check are inside the coach.
fn expect_all_in_sight(tab: BrowserTab, width: Int, height: Int) {
  parts = needed_to_play.map(part => (copy part, tab.bounding_box(css(part))))
  for i, (part, box) in parts {
    expect parts[..i].filter(other => other.1.overlaps(box)).map(it => (it.0, part)) == []
  }

  for box in tab.bounding_boxes(
    css("{needed_to_play.join(", ")}, .hook, .forecast, .clues-switch, .tally *, .coach *")
  ) {
    expect 0.0 <= box.x and box.x + box.width <= F64(width)
    expect 0.0 <= box.y and box.y + box.height <= F64(height)
  }

  for hook in tab.bounding_boxes(css(".hook, .forecast")) {
    expect parts.filter(it => it.0 != ".stage" and it.1.overlaps(hook)).map(it => it.0) == []
  }

  expect tab.bounding_box(css("#model")).height >= 160.0
}

test "all that's needed to play is in sight together, on every level and with any advice" {
  set_time_limit(120s)
  level = Level.all[each(0..3)]

  // A touch screen has larger controls, and a long run of tents has a longer header.
  game = Game(level, 1000, earlier_stars: 2000)
  tab = open_game(saved: game, touch_screen: each(some((390, 800)), none))
  moves: List<List<Text>> = [[], ["2"], ["ctrl+z"], ["2", "1", "3", "4", "5", "6", "7", "8"]]
  for keys in moves {
    for key in keys { tab.press(key) }
    for (width, height) in small_windows {
      tab.resize(width, height)
      expect_all_in_sight(tab, width, height)
    }
  }

  for (width, height) in [(390, 800), (1024, 600)] {
    tab.resize(width, height)
    for button in ["Hint", "Check my model"] {
      tab.click(button)
      expect_all_in_sight(tab, width, height)
    }
  }
}

test "the advice that counts the doubts leaves all the rest in sight" {
  set_time_limit(120s)
  game = carved_by(:ranger, 1000, [:one], earlier_stars: 2000)
  tab = open_game(saved: game, touch_screen: each(some((390, 800)), none))
  expect tab.has_text(css(".advice"), "of your cubes are in doubt")
  for (width, height) in small_windows {
    tab.resize(width, height)
    expect_all_in_sight(tab, width, height)
  }
}

test "the advice at a dead end leaves all the rest in sight, with eight cards showing" {
  set_time_limit(120s)

  // A click on the plans may scroll the page, so it's made in another tab.
  open_game(saved: carved_by(:ranger, 392, Hook.all)).click(square("2-3-2"))
  tab = open_game(touch_screen: each(some((390, 800)), none))
  expect tab.has_text(css(".advice"), "in doubt. None can go yet.")
  for (width, height) in small_windows {
    tab.resize(width, height)
    expect_all_in_sight(tab, width, height)
  }
}

test "Ranger's first clues are all in sight on a phone and on a small tablet" {
  set_time_limit(120s)
  (width, height) = each((390, 800), (1024, 600))
  tab = open_game(touch_screen: (width, height))
  go_to_level(tab, :ranger)
  hang(tab, 1)
  expect tab.texts(css(".proved dd")) == ["16 sure", "55 in doubt"]
  expect tab.texts(css(".forecast")) == ["11", "14", "13", "10", "14", "12", "9"]
  expect_all_in_sight(tab, width, height)
  switch = tab.bounding_box(css(".clues-switch"))
  expect min(switch.width, switch.height) >= 30.0
  expect tab.bounding_boxes(css("h1, .progress, header button")).all(it => not it.overlaps(switch))
}

test "nothing is cut off at the side of a touch screen, in play or at the end" {
  set_time_limit(120s)
  tab = open_game(saved: Game(:ranger, 1000, earlier_stars: 2000), touch_screen: (320, 568))
  for number in 1..=8 { tab.press("{number}") }
  if each(false, true) {
    for button in ["Give up", "Show me"] { tab.click(button) }
  }

  for width in [320, 360, 390, 600, 820, 821, 900, 1024] {
    tab.resize(width, 600)
    expect (width, tab.overflows_horizontally(css("html, .bench"))) == (width, false)
  }
}

test "the Clues switch doesn't cost a tablet's header a second row" {
  set_time_limit(120s)
  tab = open_game(touch_screen: (1024, 768))
  go_to_level(tab, :ranger)
  for (width, height) in [(960, 600), (1024, 768), (1133, 744), (1180, 820)] {
    tab.resize(width, height)
    expect (width, tab.bounding_box(css("header")).height < 50.0) == (width, true)
  }
}

test "the whole game fits a laptop's window" {
  tab = open_game()
  tab.resize(1366, 720)
  expect tab.bounding_box(css(".camp")).height <= 720.0
}

test "random steps never break the page" {
  set_time_limit(240s)
  open_game().run_random_steps(60)
}

test "in a narrow window, the advice doesn't hide the square that has the focus" {
  set_time_limit(120s)
  tab = open_game()
  tab.resize(683, 500)
  go_to_level(tab, :ranger)
  tab.focus("Refill the block")
  for _ in 0..5 { tab.press("tab") }
  expect not tab.bounding_box(css(".plan :focus")).overlaps(tab.bounding_box(css(".coach")))
}

// The control that has the focus, if the advice covers any of it.
fn covered_control(tab: BrowserTab) -> Text? {
  if tab.count(css(".coach :focus")) > 0 { return none }
  is_covered = tab.bounding_box(css(":focus")).overlaps(tab.bounding_box(css(".coach")))
  if is_covered { tab.name_of(css(":focus")) } else { none }
}

test "the focus stays clear of the advice all the way down the page, however the plans are turned" {
  set_time_limit(120s)
  (width, height, hook) =
    each((320, 568, "1"), (360, 740, "3"), (683, 360, "5"), (820, 900, "7"), (1280, 500, "1"))
  tab = open_game()
  go_to_level(tab, :ranger)
  tab.resize(width, height)
  tab.press(hook)
  tab.focus(hook_button(8))
  while not tab.is_focused("Give up") {
    keys: List<Str> = if tab.count(css(".plan :focus")) == 0 {
      ["tab"]
    } else {
      ["down", "down", "tab"]
    }

    for key in keys {
      tab.press(key)
      expect covered_control(tab) is none
    }
  }
}
