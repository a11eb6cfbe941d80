// Plays two tents side by side, whose stacks differ only where the counted shadows can't tell. The
// two pages have to look the same, apart from the tent's number.
import random { Rng }
import test_tabs { BrowserTab, css }
import ./helpers { hook_button, open_game, point_in, press_and_release, square, squares, text_of }
import ./rules/game { Game }
import ./rules/known_tents { name_of, stack_in }
import ./rules/levels { Level }
import ./rules/shape { all_cells }

with test_tabs

data Twins { level: Level, numbers: (Int, Int), hooks_alike: List<Int> }

const twins = [
  Twins { level: :cub, numbers: (256, 388), hooks_alike: [1, 5] },
  Twins { level: :cub, numbers: (718, 785), hooks_alike: [3, 6] },
  Twins { level: :scout, numbers: (1, 2), hooks_alike: [] },
  Twins { level: :ranger, numbers: (1, 2), hooks_alike: [] },
]

// The page's words and controls, and the elements that each of its highlights is on.
fn wording(tab: BrowserTab) -> List<Text> {
  highlights = ["primary", "even", "matched", "seen", "picked-out", "news"]
  [tab.screen().replace(text_of(tab, "#number"), "Tent"), "{tab.count(css("body *"))}"]
    + highlights.map(name => "{name}: {tab.count(css(".{name}"))} {text_of(tab, ".{name}")}")
}

// How many of some pixels differ, from all over each canvas and from the ghost on the stump.
fn differing_pixels(a: BrowserTab, b: BrowserTab, edit rng: Rng) -> Int {
  var areas: List<(Text, F64, F64, F64)> = [
    ("#tent", 0.0, 0.0, 1.0), ("#tent", 0.45, 0.73, 0.1), ("#model", 0.0, 0.0, 1.0),
  ]
  for card in 1..=a.count(css(".album button")) {
    areas.push((".album button:nth-of-type({card}) canvas", 0.0, 0.0, 1.0))
  }

  var differing = 0
  for (canvas, left, top, share) in areas {
    box = a.bounding_box(css(canvas))
    for _ in 0..15 {
      x = (box.width - 1.0) * (left + share * rng.float())
      y = (box.height - 1.0) * (top + share * rng.float())
      if a.color_at(css(canvas), x, y) != b.color_at(css(canvas), x, y) { differing += 1 }
    }
  }

  differing
}

type Step = hang | point | rub | tap_model | switch_square | free_check | undo | refill | reload

// The same seed makes the same move.
fn take_step(tab: BrowserTab, step: Step, pair: Twins, seed: u64) {
  var rng = random.new(seed)
  match step {
    :hang => if rng.choice(pair.hooks_alike) is some(number) { tab.press("{number}") }
    :point | :rub => {
      point_in(tab, ".stage", 640.0, 150.0 + 340.0 * rng.float(), 100.0 + 340.0 * rng.float())
      if step == :rub { press_and_release(tab) }
    }
    :tap_model => tab.click(css("#model"))
    :switch_square => if rng.choice(all_cells(pair.level.side)) is some(cell) {
      tab.click(square(name_of(cell)))
    }
    :free_check => if tab.count(css(".even")) == 0 { tab.click("Check my model") }
    :undo => tab.press("ctrl+z")
    :refill => tab.click("Refill the block")
    :reload => tab.reload()
  }
}

const steps: List<Step> = [
  :point, :hang, :point, :switch_square, :free_check, :hang, :hang, :undo, :reload, :tap_model,
  :point, :refill, :rub, :rub, :hang, :rub, :free_check,
]

test "the page can't tell two stacks apart until it pays for a shadow that does" {
  set_time_limit(240s)
  pair = twins[each(0..twins.size)]

  // Both models start as the first tent's stack, so that only one of them is right.
  model = stack_in(pair.level, pair.numbers.0)
  expect model != stack_in(pair.level, pair.numbers.1)
  [a, b] = [pair.numbers.0, pair.numbers.1].map(number => {
    var game = Game(pair.level, number)
    game.rework(model)
    open_game(saved: game, browser: "browser {number}")
  }) else panic("there are two")

  var rng = random.new(pair.numbers.0)
  for step in steps {
    seed = rng.next()
    for tab in [a, b] { take_step(tab, step, pair, seed) }
    expect wording(a) == wording(b)
    expect differing_pixels(a, b, edit rng) == 0
  }

  expect a.count(css(".album button")) == pair.hooks_alike.size

  // The comparison does notice a difference, once there's one to see.
  for tab in [a, b] {
    for number in 1..=8 { tab.press("{number}") }
  }

  expect differing_pixels(a, b, edit rng) > 0
}

test "two tents that throw the same counted shadows show the same clues, and pick out the same cubes" {
  set_time_limit(120s)
  pair = twins[each(0, 1)]
  tabs = [pair.numbers.0, pair.numbers.1].map(
    number => open_game(saved: Game(pair.level, number), browser: "browser {number}")
  )
  for counted in pair.hooks_alike {
    for tab in tabs { tab.press("{counted}") }

    expect tabs[0].count(css(".plan .symbol")) == 27 and wording(tabs[0]) == wording(tabs[1])
    var picked = ""
    for number in 1..=8 {
      for tab in tabs { tab.focus(hook_button(number)) }

      expect squares(tabs[0], ".picked-out") == squares(tabs[1], ".picked-out")
      picked += squares(tabs[0], ".picked-out")
    }

    expect picked != ""
  }
}
