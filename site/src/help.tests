import test_tabs { BrowserTab, TestColor, css }
import ./helpers { open_game, square, text_of }
import ./rules/game { Game }

with test_tabs

test "the keys hang the lantern, turn the model, undo and redo" {
  tab = open_game()
  tab.press("7")
  expect text_of(tab, ".hook[aria-pressed=true]") == "7" and tab.is_disabled("Lantern's view")
  tab.press("a")
  expect tab.is_enabled("Lantern's view")
  tab.click(square("1-1-1"))
  tab.press("ctrl+z")
  expect text_of(tab, "#cubes") == "27 cubes"
  tab.press("ctrl+shift+z")
  expect text_of(tab, "#cubes") == "26 cubes"
}

fn model_colors(tab: BrowserTab) -> List<TestColor> {
  box = tab.bounding_box(css("#model"))
  List.filled_by(20, i => {
    tab.color_at(css("#model"), box.width * F64(i % 5 + 2) / 8.0, box.height * F64(i / 5 + 2) / 7.0)
  })
}

test "each way that a drag turns the model has a key that does the same, in play and at the end" {
  set_time_limit(120s)
  var game = Game(:cub, 1)
  if each(false, true) { game.give_up() }
  (by_mouse, by_keys) =
    (open_game(saved: game, browser: "mouse"), open_game(saved: game, browser: "keys"))
  for (key, dx, dy) in [("a", -24.0, 0.0), ("w", 0.0, -24.0), ("d", 24.0, 0.0), ("s", 0.0, 24.0)] {
    by_mouse.point_at(css("#model"), 100.0, 100.0)
    by_mouse.pointer_down()
    by_mouse.point_at(css("#model"), 100.0 + dx, 100.0 + dy)
    by_mouse.pointer_up()
    expect model_colors(by_keys) != model_colors(by_mouse)
    by_keys.press(key)
    expect (key, model_colors(by_keys) == model_colors(by_mouse)) == (key, true)
  }
}

test "the question mark opens the instructions, and Escape closes them" {
  tab = open_game()
  tab.press("?")
  expect text_of(tab, "dialog h2") == "How to play"
  tab.press("escape")
  expect not tab.is_visible(css("dialog"))
    and text_of(tab, "#cubes, #shadows") == "27 cubes|0 par 2"
}

test "a key that's pressed over the instructions costs no shadow" {
  tab = open_game()
  tab.click("How to play")
  tab.press("3")
  tab.click("Got it")
  expect text_of(tab, "#shadows") == "0 par 2" and not tab.is_visible(css("dialog"))
}

test "the instructions have a legend of the marks and the forecast, and fit a phone" {
  tab = open_game()
  tab.resize(320, 568)
  tab.click("How to play")
  for (mark, name) in [("ruled_out", "Ruled out."), ("sure", "Sure."), ("in_doubt", "In doubt.")] {
    expect text_of(tab, ".marks li:has(> [data-mark={mark}]) strong") == name
  }

  expect tab.has_text(css(".marks li:has(.forecast)"), "4 question marks")
  expect text_of(tab, ".marks .forecast") == "4" and not tab.overflows_horizontally(css("dialog"))
}

test "the instructions say what Undo takes back" {
  tab = open_game()
  tab.click("How to play")
  expect tab.has_text(
    css("dialog"),
    "Undo takes back your last change to the model or move of the lantern, but shadows and hints still count.",
  )
}

test "the instructions say that a resting finger is free" {
  tab = open_game()
  tab.click("How to play")
  expect tab.has_text(
    css(".marks li:has(.forecast)"),
    "Resting a finger on it for half a second or more is free, but a quick tap costs a shadow.",
  )
}
