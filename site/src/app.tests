import test_tabs { BrowserTab, css }
import ./helpers { hang, open_game }

with test_tabs

test "the largest game fits a phone, with the advice in sight" {
  set_time_limit(120s)
  tab = open_game()
  tab.resize(360, 740)
  tab.click("Ranger")
  for number in 1..=8 { hang(tab, number) }
  expect not tab.overflows_horizontally(css("html"))
  advice = tab.bounding_box(css(".advice"))
  expect advice.y + advice.height <= 740.0
}

test "a phone shows the whole model above the advice, and a small tablet shows Check" {
  set_time_limit(120s)
  (width, height) = each((390, 800), (1024, 600))
  tab = open_game()
  tab.click("Ranger 5×5×5")
  for number in 1..=8 { tab.press("{number}") }
  tab.resize(width, height)
  (model, check) = (tab.bounding_box(css("#model")), tab.bounding_box("Check my model"))
  expect model.y + model.height <= tab.bounding_box(css(".advice")).y
  expect check.y + check.height <= F64(height)
}

test "the whole game fits a laptop's window" {
  tab = open_game()
  tab.resize(1366, 720)
  expect tab.bounding_box(css(".camp")).height <= 720.0
}

test "random steps never break the page" {
  set_time_limit(240s)
  open_game().run_random_steps(60)
}

test "in a narrow window, the advice doesn't hide the square that has the focus" {
  set_time_limit(120s)
  tab = open_game()
  tab.resize(683, 500)
  tab.click("Ranger")
  tab.focus("Refill the block")
  for _ in 0..5 { tab.press("tab") }
  expect not tab.bounding_box(css(".plan :focus")).overlaps(tab.bounding_box(css(".coach")))
}

// The control that has the focus, if the advice covers any of it.
fn covered_control(tab: BrowserTab) -> Text? {
  if tab.count(css(".coach :focus")) > 0 { return none }
  is_covered = tab.bounding_box(css(":focus")).overlaps(tab.bounding_box(css(".coach")))
  if is_covered { tab.name_of(css(":focus")) } else { none }
}

test "the focus stays clear of the advice all the way down the page, however the plans are turned" {
  set_time_limit(120s)
  (width, height, hook) =
    each((320, 568, "1"), (360, 740, "3"), (683, 360, "5"), (820, 900, "7"), (1280, 500, "1"))
  tab = open_game()
  tab.click("Ranger 5×5×5")
  tab.resize(width, height)
  tab.press(hook)
  tab.focus("Hook 8, level")
  while not tab.is_focused("Give up") {
    keys: List<Str> = if tab.count(css(".plan :focus")) == 0 {
      ["tab"]
    } else {
      ["down", "down", "tab"]
    }

    for key in keys {
      tab.press(key)
      expect covered_control(tab) is none
    }
  }
}
