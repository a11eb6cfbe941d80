import test_tabs { css }
import ./helpers { hang, open_game, point_in, square, tent_color, text_of }

with test_tabs

test "a square switches its cube off and on" {
  tab = open_game()
  tab.click(square("2-2-2"))
  expect text_of(tab, "#cubes") == "26 cubes"
  expect tab.attribute(css(".plan [aria-pressed=false]"), "aria-label")
    == "Layer 2, row 2, column 2"
  tab.click(square("2-2-2"))
  expect text_of(tab, "#cubes") == "27 cubes"
}

test "the arrow keys go the way that the turned plan shows, and stop at its edge" {
  tab = open_game()
  tab.press_in(square("2-2-2"), "right")
  tab.press("right")
  expect tab.is_focused(square("2-2-3"))

  // Facing west, north is to the right.
  hang(tab, 3)
  tab.press_in(square("2-2-2"), "right")
  expect tab.is_focused(square("2-1-2"))
  expect tab.bounding_box(square("2-1-2")).x > tab.bounding_box(square("2-2-2")).x + 10.0
  tab.press("tab")
  expect tab.is_focused(square("3-1-2"))
}

test "pointing at a cube shows its shadow, and pointing at the wall picks out the cubes in the way" {
  tab = open_game()
  hang(tab, 2)
  plain = tent_color(tab, 240.0, 370.0)
  tab.hover(square("1-3-1"))
  expect tent_color(tab, 240.0, 370.0).g > plain.g + 30
  point_in(tab, "#tent", 640.0, 155.0, 125.0)
  expect tab.attribute(css(".plan .picked-out"), "aria-label")
    == "Layer 3, row 3, column 1, ruled out"
  tab.hover(css("h1"))
  expect tab.count(css(".plan .picked-out")) == 0
}

test "pointing just beside a gap picks out the empty cell that would fill it" {
  tab = open_game()
  hang(tab, 2)
  tab.click(square("1-3-1"))

  // The gap's left edge is at x = 143.
  point_in(tab, "#tent", 640.0, 139.0, 420.0)
  expect tab.attribute(css(".plan .picked-out"), "aria-label") == "Layer 1, row 3, column 1, sure"
}
