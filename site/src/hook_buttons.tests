// Where the hooks' buttons and their forecasts are.
import test_tabs { BoundingBox, BrowserTab, css }
import ./helpers { hook_button, open_game }
import ./pictures/cloth
import ./rules/game { Game }
import ./rules/hooks { Hook }

with test_tabs

fn gap_between(a: BoundingBox, b: BoundingBox) -> F64 {
  across = max(a.x - b.x - b.width, b.x - a.x - a.width)
  max(across, max(a.y - b.y - b.height, b.y - a.y - a.height))
}

fn expect_room_for_fingers(tab: BrowserTab) {
  stage = tab.bounding_box(css(".stage"))
  cards = tab.bounding_box(css(".album"))
  boxes = tab.bounding_boxes(css(".hook"))
  expect boxes.size == 8
  for i, box in boxes {
    // Boxes are measured in fractions of a pixel, so 30 may come out a hair under.
    expect min(box.width, box.height) >= 29.999
    for other in boxes[..i] { expect gap_between(box, other) >= 4.0 }
    expect gap_between(box, cards) >= 4.0

    // Every shadow is on the wall, so a button that's below the wall covers none.
    expect box.y >= stage.y + stage.height * cloth.floor_line / cloth.height
  }

  expect_room_for_forecasts(tab)
}

// Each forecast is large enough to read, and touches no button but its own, which is below the
// wall.
fn expect_room_for_forecasts(tab: BrowserTab) {
  if tab.count(css(".forecast")) == 0 { return }
  others = tab.bounding_boxes(css(".hook, .album, .forecast"))
  owners = tab.bounding_boxes(css(".hook:has(.forecast)"))
  for i, box in tab.bounding_boxes(css(".forecast")) {
    expect box.height >= 13.0 and box.y >= owners[i].y + owners[i].height / 2.0
    expect others.filter(other => other.overlaps(box)) == [owners[i], box]
  }
}

// A window of 320 has only 305 pixels beside a scroll bar.
const windows = [
  (305, 568), (320, 568), (360, 740), (390, 800), (568, 320), (820, 1180), (821, 400),
  (1024, 600), (1920, 1080),
]

test "in every window, wherever the lantern rests, the buttons are large, apart and off the wall" {
  set_time_limit(120s)
  tab = open_game(touch_screen: each(some((320, 568)), none))
  for number in 0..=8 {
    if number > 0 { tab.press("{number}") }
    for (width, height) in windows {
      tab.resize(width, height)
      expect_room_for_fingers(tab)
    }

    // A button stays hovered after a tap.
    tab.resize(320, 568)
    tab.hover(hook_button(3))
    expect_room_for_fingers(tab)
  }
}

test "Ranger's long forecasts have room on the smallest phone, wherever the lantern rests" {
  set_time_limit(120s)
  var game = Game(:ranger, 1)
  game.hang_lantern(Hook.all[each(0..8)])
  tab = open_game(saved: game)
  tab.resize(320, 568)
  expect tab.count(css(".forecast")) == 7 and not tab.overflows_horizontally(css(".forecast"))
  expect_room_for_fingers(tab)
}

test "the forecasts have room in every window while the lantern is down" {
  set_time_limit(120s)
  var game = Game(:ranger, 1)
  game.hang_lantern(each(Hook.one, Hook.six))
  game.take_down_lantern()
  tab = open_game(saved: game, touch_screen: each(some((320, 568)), none))
  expect tab.count(css(".forecast")) == 7 and tab.is_visible(css(".invitation"))
  for (width, height) in windows {
    tab.resize(width, height)
    expect_room_for_fingers(tab)
  }
}
