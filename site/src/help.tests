import test_tabs { css }
import ./helpers { open_game, square, text_of }

with test_tabs

test "the keys hang the lantern, turn the model, undo and redo" {
  tab = open_game()
  tab.press("7")
  expect text_of(tab, ".hook[aria-pressed=true]") == "7" and tab.is_disabled("Lantern's view")
  tab.press("a")
  expect tab.is_enabled("Lantern's view")
  tab.click(square("000"))
  tab.press("ctrl+z")
  expect text_of(tab, "#cubes") == "27 cubes"
  tab.press("ctrl+shift+z")
  expect text_of(tab, "#cubes") == "26 cubes"
}

test "a key that's pressed over the instructions costs no shadow" {
  tab = open_game()
  tab.click("How to play")
  tab.press("3")
  tab.click("Got it")
  expect text_of(tab, "#shadows") == "0 par 2" and not tab.is_visible(css("dialog"))
}
