import test_tabs { BrowserTab, css }
import ./helpers { hang, open_game, point_in, press_and_release, square, text_of }

with test_tabs

fn point_at_model(tab: BrowserTab, x: F64 = 260.0) { point_in(tab, "#model", 520.0, x, 170.0) }

test "a tap carves a cube, and the other tool puts one back" {
  tab = open_game()
  expect text_of(tab, "#cubes") == "27 cubes"
  point_at_model(tab)
  press_and_release(tab)
  expect text_of(tab, "#cubes") == "26 cubes"
  tab.click("Put back")
  point_at_model(tab)
  press_and_release(tab)
  expect text_of(tab, "#cubes") == "27 cubes"
}

test "a right click uses the other tool" {
  tab = open_game()
  tab.click(css("#model"))
  expect text_of(tab, "#cubes") == "26 cubes"
  tab.right_click(css("#model"))
  expect text_of(tab, "#cubes") == "27 cubes"
}

test "a drag, a tap beside the model and a canceled touch carve nothing" {
  tab = open_game()
  point_at_model(tab)
  tab.pointer_down()
  point_at_model(tab, x: 300.0)
  tab.pointer_up()
  point_at_model(tab, x: 10.0)
  press_and_release(tab)
  tab.finger_down(css("#model"), 200.0, 150.0)
  tab.cancel_touch()
  expect text_of(tab, "#cubes") == "27 cubes" and tab.is_disabled("Undo")
}

test "carving and refilling can be undone and redone" {
  tab = open_game()
  tab.click(css("#model"))
  tab.click(css("#model"))
  tab.click("Refill the block")
  expect text_of(tab, "#cubes") == "27 cubes"
  for (button, cubes) in [("Undo", 25), ("Undo", 26), ("Redo", 25)] {
    tab.click(button)
    expect text_of(tab, "#cubes") == "{cubes} cubes"
  }
}

test "the model turns to the lantern's view, and comes back to it after a drag" {
  tab = open_game()
  hang(tab, 4)
  expect tab.is_disabled("Lantern's view")
  point_at_model(tab)
  tab.pointer_down()
  point_at_model(tab, x: 400.0)
  tab.pointer_up()
  tab.click("Lantern's view")
  expect tab.is_disabled("Lantern's view")

  // Hook 4 is high in the northeast, so that corner of the top layer is in the middle.
  tab.click(css("#model"))
  expect tab.attribute(square("220"), "aria-pressed") == "false"
}
