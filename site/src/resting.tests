// A finger that rests on a hook to see its forecast. A cube is layer-row-column.
import test_tabs { BrowserTab, css, wait }
import ./helpers { hook_button, open_touch_screen, plan_square, squares, text_of }

with test_tabs

// Keeps a finger on the middle of a hook, lifts it, and returns the cubes that it picked out.
fn touch(tab: BrowserTab, number: Int, time: Duration) -> Text {
  box = tab.bounding_box(hook_button(number))
  tab.finger_down(hook_button(number), box.width / 2.0, box.height / 2.0)
  wait(time)
  picked_out = squares(tab, ".marked")
  tab.finger_up()
  picked_out
}

// The lantern's hook and the shadows, such as "3|2 par 2".
fn score(tab: BrowserTab) -> Text {
  "{text_of(tab, ".hook[aria-pressed=true]")}|{text_of(tab, "#shadows")}"
}

test "lifting a finger that has rested on a forecast isn't a move, and a tap still pays" {
  set_time_limit(120s)
  tab = open_touch_screen(390, 800)
  for target in [hook_button(1), plan_square("1-1-1"), "Undo"] { tab.tap(target) }
  expect touch(tab, 3, 3s) == "1-1-3 2-1-3"
  _ = touch(tab, 5, 600ms)
  expect tab.count(css(".marked")) == 0 and score(tab) == "1|1 par 2"
  tab.tap("Redo")
  expect text_of(tab, "#cubes") == "26 cubes"
  _ = touch(tab, 3, 300ms)
  expect score(tab) == "3|2 par 2"
}

test "a hook without a forecast takes a touch of any length" {
  set_time_limit(120s)
  tab = open_touch_screen(390, 800)
  _ = touch(tab, 3, 3s)
  expect score(tab) == "3|1 par 2"
  for number in [5, 3] {
    tab.tap("Clues")
    _ = touch(tab, number, 3s)
    expect score(tab) == "{number}|2 par 2"
  }
}
