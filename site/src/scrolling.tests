// Where a finger on the tent scrolls the page. Places are in the units of the tent's picture.
import math { tau }
import test_tabs { BrowserTab, css }
import ./helpers { hang, is_scrolled_by_finger, open_game, tent_color, text_of }
import ./rules/plane { Point }

with test_tabs

test "a finger on the floor scrolls the page, and carves and costs nothing" {
  tab = open_game(touch_screen: (360, 640))
  hang(tab, 2)
  expect is_scrolled_by_finger(tab, Point { x: 320.0, y: 600.0 }, Point { x: 198.0, y: 200.0 })
  expect text_of(tab, "#cubes, #shadows") == "27 cubes|1 par 2"
}

// The page can scroll either way from here, and the whole tent is in the window.
fn scroll_a_little(tab: BrowserTab) {
  tab.scroll_by(css(".album"), 0.0, tab.bounding_box(css(".stage")).y - 40.0)
}

// The first and last places in this row of the picture that are the wall's cloth, and not curtain.
fn ends_of_wall(tab: BrowserTab, y: F64) -> List<Point> {
  left = List.filled_by(40, i => Point { x: F64(i) * 4.0, y })
  right = left.map(spot => Point { x: 639.0 - spot.x, y })
  [left, right].map(row => {
    edge = row.first_where(it => tent_color(tab, it.x, y).g > 140) else panic("there's a wall")
    edge + Point { x: (320.0 - edge.x).sign() * 2.0 }
  })
}

test "a finger anywhere on the wall never scrolls, whichever way it goes" {
  set_time_limit(120s)
  (width, height) = each((320, 568), (1024, 540))
  tab = open_game(touch_screen: (width, height))
  hang(tab, 2)
  tab.resize(width, height - 40)
  scroll_a_little(tab)
  starts = [Point { x: 320.0, y: 50.0 }, Point { x: 320.0, y: 276.0 }, Point { x: 320.0, y: 468.0 }]
    + [130.0, 250.0, 355.0, 400.0, 466.0].flat_map(y => ends_of_wall(tab, y))
  for i, start in starts {
    for angle in [tau / 4.0, -tau / 4.0, F64(i) * tau / F64(starts.size)] {
      // A finger can't leave the screen.
      far = start + Point { x: angle.cos(), y: angle.sin() } * 90.0
      goal = Point { ..far, x: far.x.clamp(0.0, 640.0) }
      expect (start, goal, is_scrolled_by_finger(tab, start, goal)) == (start, goal, false)
    }
  }
}

test "a finger on the floor or a curtain always scrolls, and never carves" {
  set_time_limit(120s)
  tab = open_game(touch_screen: (320, 568))
  for number in [2, 7] {
    hang(tab, number)
    floor = List.filled_by(7, i => Point { x: 50.0 + F64(i) * 90.0, y: 476.0 })
    curtains = [Point { x: 60.0, y: 160.0 }, Point { x: 580.0, y: 160.0 }]
    for start in floor + curtains {
      scroll_a_little(tab)
      expect (start, is_scrolled_by_finger(tab, start, start - Point { y: 120.0 })) == (start, true)
    }
  }

  expect text_of(tab, "#cubes, #shadows") == "27 cubes|2 par 2"
}

test "the wall scrolls when there's nothing to rub" {
  tab = open_game(touch_screen: (360, 640))
  if each(false, true) {
    hang(tab, 2)
    for button in ["Give up", "Show me"] { tab.click(button) }
  }

  scroll_a_little(tab)
  expect is_scrolled_by_finger(tab, Point { x: 198.0, y: 440.0 }, Point { x: 198.0, y: 200.0 })
}
