// Fingers on the tent. Places are in the units of its picture, which is 640 by 650.
import test_tabs { BrowserTab, css }
import ./helpers { hang, open_touch_screen, text_of }
import ./rules/plane { Point }

with test_tabs

// Slides a finger, and returns whether the page scrolled.
fn slide(tab: BrowserTab, from: Point, to: Point) -> Bool {
  before = tab.bounding_box(css(".stage"))
  scale = before.width / 640.0
  tab.finger_down(css(".stage"), from.x * scale, from.y * scale)
  tab.finger_move(css(".stage"), to.x * scale, to.y * scale)
  tab.finger_up()
  tab.bounding_box(css(".stage")).y != before.y
}

test "a finger rubs up or down a tall stripe, and the page stays still" {
  tab = open_touch_screen(390, 800)
  hang(tab, 2)
  (foot, top) = (Point { x: 198.0, y: 320.0 }, Point { x: 198.0, y: 114.0 })
  (from, to) = each((foot, top), (top, foot))
  expect not slide(tab, from, to)
  expect text_of(tab, "#cubes") == "25 cubes"
  tab.click("Undo")
  expect text_of(tab, "#cubes") == "27 cubes"
}

test "a finger on the floor scrolls the page, and carves and costs nothing" {
  tab = open_touch_screen(360, 640)
  hang(tab, 2)
  expect slide(tab, Point { x: 320.0, y: 600.0 }, Point { x: 198.0, y: 200.0 })
  expect text_of(tab, "#cubes, #shadows") == "27 cubes|1 par 2"
}
