import test_tabs { css }
import ./helpers { hang, open_game, text_of }

with test_tabs

test "checking the wrong count says how far off it is, and costs nothing" {
  tab = open_game()
  tab.click("Check my model")
  expect text_of(tab, ".advice") == "Not yet. Your model has 15 cubes too many."
  expect text_of(tab, "#shadows") == "0 par 2"
  hang(tab, 1)
  expect text_of(tab, ".advice").starts_with("Red stripes")
}

test "a hint moves the lantern, and asking twice costs one shadow" {
  tab = open_game()
  tab.click("Hint")
  tab.click("Hint")

  // The solid block spills 21,549 square units from hook 5, and 20,409 from the next worst.
  expect text_of(tab, ".hook[aria-pressed=true]") == "5"
  expect text_of(tab, ".advice") == "Hook 5 is where your model and the hidden stack differ most."
  expect text_of(tab, "#shadows") == "1 par 2"
}

test "giving up takes a yes, and then the model can't be carved" {
  tab = open_game()
  tab.click("Give up")
  tab.click("Keep trying")
  expect tab.is_visible("Hint")
  tab.click("Give up")
  tab.click("Show me")
  expect text_of(tab, "h2") == "Here's the hidden stack" and not tab.is_visible("Hint")
  tab.click(css("#model"))
  hang(tab, 4)
  expect text_of(tab, "#cubes") == "27 cubes" and text_of(tab, "#shadows") == "0 par 2"
}
