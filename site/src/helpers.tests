// Steps and questions that the page tests share.
import test_tabs { BrowserTab, css }

pub fn text_of(tab: BrowserTab, selector: Str) -> Text { tab.texts(css(selector)).join("|") }

// Moves the pointer to a place in a canvas's picture, which is `width` units wide.
pub fn point_in(tab: BrowserTab, canvas: Str, width: F64, x: F64, y: F64) {
  scale = tab.bounding_box(css(canvas)).width / width
  tab.point_at(css(canvas), x * scale, y * scale)
}

pub fn press_and_release(tab: BrowserTab) {
  tab.pointer_down()
  tab.pointer_up()
}
