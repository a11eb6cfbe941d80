// Where the hooks' buttons are, and which hook a touch pays for.
import math { tau }
import test_tabs { BoundingBox, BrowserTab, css, wait }
import ./helpers { hang, hook_button, open_game, place_of_hook, put_finger, slide_finger, text_of }
import ./pictures/cloth
import ./rules/game { Game }
import ./rules/hooks { Hook }
import ./rules/plane { Point }

with test_tabs

test "a tap just inside the top of hook 3's button pays for hook 3" {
  tab = open_game(touch_screen: (360, 740))
  hang(tab, 2)
  radius = tab.bounding_box(hook_button(3)).height / 2.0
  put_finger(tab, place_of_hook(tab, 3, offset: Point { y: 3.0 - radius }))
  tab.finger_up()
  expect text_of(tab, ".hook.seen") == "2|3"
}

fn gap_between(a: BoundingBox, b: BoundingBox) -> F64 {
  across = max(a.x - b.x - b.width, b.x - a.x - a.width)
  max(across, max(a.y - b.y - b.height, b.y - a.y - a.height))
}

fn expect_room_for_fingers(tab: BrowserTab) {
  stage = tab.bounding_box(css(".stage"))
  cards = tab.bounding_box(css(".album"))
  boxes = tab.bounding_boxes(css(".hook"))
  expect boxes.size == 8
  for i, box in boxes {
    // Boxes are measured in fractions of a pixel, so 30 may come out a hair under.
    expect min(box.width, box.height) >= 29.999
    for other in boxes[..i] { expect gap_between(box, other) >= 4.0 }
    expect gap_between(box, cards) >= 4.0

    // Every shadow is on the wall, so a button that's below the wall covers none.
    expect box.y >= stage.y + stage.height * cloth.floor_line / cloth.height
  }

  expect_room_for_forecasts(tab)
}

// Each forecast is large enough to read, and touches no button but its own, which is below the
// wall.
fn expect_room_for_forecasts(tab: BrowserTab) {
  if tab.count(css(".forecast")) == 0 { return }
  others = tab.bounding_boxes(css(".hook, .album, .forecast"))
  owners = tab.bounding_boxes(css(".hook:has(.forecast)"))
  for i, box in tab.bounding_boxes(css(".forecast")) {
    expect box.height >= 13.0 and box.y >= owners[i].y + owners[i].height / 2.0
    expect others.filter(other => other.overlaps(box)) == [owners[i], box]
  }
}

// A window of 320 has only 305 pixels beside a scroll bar.
const windows = [
  (305, 568), (320, 568), (360, 740), (390, 800), (568, 320), (820, 1180), (821, 400),
  (1024, 600), (1920, 1080),
]

test "in every window, wherever the lantern rests, the buttons are large, apart and off the wall" {
  set_time_limit(120s)
  tab = open_game(touch_screen: each(some((320, 568)), none))
  for number in 0..=8 {
    if number > 0 { tab.press("{number}") }
    for (width, height) in windows {
      tab.resize(width, height)
      expect_room_for_fingers(tab)
    }

    // A button stays hovered after a tap.
    tab.resize(320, 568)
    tab.hover(hook_button(3))
    expect_room_for_fingers(tab)
  }
}

test "a tap pays for the button that it lands on, and for none if it lands beside one" {
  set_time_limit(120s)
  number = each(1..=8)
  tab = open_game(touch_screen: (320, 568))

  // A click would leave the mouse on the ring, to pick out the cubes of any hook that turns up
  // there.
  tab.press("2")
  radius = tab.bounding_box(hook_button(number)).width / 2.0
  for (beyond_rim, lantern) in [(2.0, 2), (-2.0, number)] {
    for angle in List.filled_by(6, i => F64(i) * tau / 6.0) {
      offset = Point { x: angle.cos(), y: angle.sin() } * (radius + beyond_rim)
      put_finger(tab, place_of_hook(tab, number, offset: offset))
      tab.finger_up()
      expect text_of(tab, ".hook[aria-pressed=true]") == "{lantern}"
      expect tab.count(css(".marked")) == 0
      tab.press("2")
      wait(1s)
    }
  }
}

test "a finger doesn't pay for a hook that slides under it as the ring turns" {
  set_time_limit(120s)
  tab = open_game(touch_screen: (390, 800))
  tab.press("2")
  place = place_of_hook(tab, each(1, 3, 5, 7))

  // The finger comes down on a button, or on the floor, and then another button takes that place.
  tab.press(each("4", "5"))
  before = text_of(tab, ".hook.seen")
  put_finger(tab, place)
  tab.press("2")
  tab.finger_up()
  expect text_of(tab, ".hook.seen") == before
}

test "Ranger's long forecasts have room on the smallest phone, wherever the lantern rests" {
  set_time_limit(120s)
  var game = Game(:ranger, 1)
  game.hang_lantern(Hook.all[each(0..8)])
  tab = open_game(saved: game)
  tab.resize(320, 568)
  expect tab.count(css(".forecast")) == 7 and not tab.overflows_horizontally(css(".forecast"))
  expect_room_for_fingers(tab)
}

test "a finger that rests on a hook picks out its cubes, and pays nothing if it slides off" {
  tab = open_game(touch_screen: (390, 800))
  tab.press("3")
  put_finger(tab, place_of_hook(tab, 1))
  expect tab.count(css(".marked")) == 6
  slide_finger(tab, place_of_hook(tab, 1, offset: Point { x: 75.0, y: -15.0 }))
  tab.finger_up()
  expect tab.count(css(".marked")) == 0 and text_of(tab, ".hook.seen") == "3"
}

test "the forecasts have room in every window while the lantern is down" {
  set_time_limit(120s)
  var game = Game(:ranger, 1)
  game.hang_lantern(each(Hook.one, Hook.six))
  game.take_down_lantern()
  tab = open_game(saved: game, touch_screen: each(some((320, 568)), none))
  expect tab.count(css(".forecast")) == 7 and tab.is_visible(css(".invitation"))
  for (width, height) in windows {
    tab.resize(width, height)
    expect_room_for_fingers(tab)
  }
}
