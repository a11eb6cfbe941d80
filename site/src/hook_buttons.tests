// Where the hooks' buttons are, and which hook a touch pays for.
import test_tabs { BrowserTab, css }
import ./helpers { hang, open_touch_screen, text_of }

with test_tabs

fn button(number: Int) -> Text { css(".hook", text: "{number}") }

// `x` and `y` are from the window's corner, so the finger lands on whatever is there.
fn finger_down_at(tab: BrowserTab, x: F64, y: F64) {
  stage = tab.bounding_box(css(".stage"))
  tab.finger_down(css(".stage"), x - stage.x, y - stage.y)
}

test "a tap just inside the top of hook 3's button pays for hook 3" {
  tab = open_touch_screen(360, 740)
  hang(tab, 2)
  box = tab.bounding_box(button(3))
  finger_down_at(tab, box.x + box.width / 2.0, box.y + 3.0)
  tab.finger_up()
  expect text_of(tab, ".hook.seen") == "2|3"
}
