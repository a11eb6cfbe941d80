// Several fingers on the tent at once. Places are in the units of its picture, which is 640 wide.
import test_tabs { BrowserTab, css }
import ./helpers { hang, open_touch_screen, text_of }
import ./rules/plane { Point }

with test_tabs

fn open_ranger() -> BrowserTab {
  tab = open_touch_screen(390, 800)
  tab.click("Ranger")
  hang(tab, 1)
  tab
}

fn on_screen(tab: BrowserTab, place: Point) -> Point {
  place * (tab.bounding_box(css(".stage")).width / 640.0)
}

fn put_down(tab: BrowserTab, finger: Int, place: Point) {
  spot = on_screen(tab, place)
  tab.finger_down(css(".stage"), spot.x, spot.y, finger: finger)
}

fn slide(tab: BrowserTab, finger: Int, place: Point) {
  spot = on_screen(tab, place)
  tab.finger_move(css(".stage"), spot.x, spot.y, finger: finger)
}

fn cubes(tab: BrowserTab) -> Int {
  text_of(tab, "#cubes").cut(' ').0.to_int() else panic("it starts with a number")
}

fn cubes_after(tab: BrowserTab, button: Str) -> Int {
  tab.click(button)
  cubes(tab)
}

const left = Point { x: 150.0, y: 170.0 }
const middle = Point { x: 320.0, y: 170.0 }
const right = Point { x: 490.0, y: 170.0 }

const on_floor = Point { x: 60.0, y: 500.0 }
const on_wall = Point { x: 150.0, y: 430.0 }
const on_curtain = Point { x: 60.0, y: 160.0 }

test "a stroke is one step, though another finger comes to rest halfway" {
  set_time_limit(120s)
  tab = open_ranger()
  put_down(tab, 1, left)
  slide(tab, 1, middle)
  put_down(tab, 2, each(on_floor, on_wall, on_curtain))
  slide(tab, 1, right)
  for finger in [1, 2] { tab.finger_up(finger: finger) }
  expect cubes(tab) == 99 and cubes_after(tab, "Undo") == 125
  expect text_of(tab, ".hook[aria-pressed=true]") == "1" and cubes_after(tab, "Redo") == 99
}

test "strokes that follow one another are separate steps, while another finger rests" {
  set_time_limit(120s)
  tab = open_ranger()
  put_down(tab, 2, each(on_floor, on_wall, on_curtain))
  for (from, to) in [(left, middle), (middle, right)] {
    put_down(tab, 1, from)
    slide(tab, 1, to)
    tab.finger_up()
  }

  tab.finger_up(finger: 2)
  expect cubes(tab) == 99 and cubes_after(tab, "Undo") == 104 and cubes_after(tab, "Undo") == 125
}
