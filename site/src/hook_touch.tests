// Which touches pay for a hook, and which miss it or only rest on it to see its forecast.
import math { tau }
import random
import test_tabs { BrowserTab, css, wait }
import ./helpers {
  hang, hook_button, level_button, open_game, place_of_hook, put_finger, slide_finger, square,
  squares, text_of,
}
import ./rules/plane { Point }

with test_tabs

test "a tap just inside the top of hook 3's button pays for hook 3" {
  tab = open_game(touch_screen: (360, 740))
  hang(tab, 2)
  radius = tab.bounding_box(hook_button(3)).height / 2.0
  put_finger(tab, place_of_hook(tab, 3, offset: Point { y: 3.0 - radius }))
  tab.finger_up()
  expect text_of(tab, ".hook.seen") == "2|3"
}

test "a tap pays for the button that it lands on, and for none if it lands beside one" {
  set_time_limit(120s)
  number = each(1..=8)
  tab = open_game(touch_screen: (320, 568))

  // A click would leave the mouse on the ring, to pick out the cubes of any hook that turns up
  // there.
  tab.press("2")
  radius = tab.bounding_box(hook_button(number)).width / 2.0
  for (beyond_rim, lantern) in [(2.0, 2), (-2.0, number)] {
    for angle in List.filled_by(6, i => F64(i) * tau / 6.0) {
      offset = Point { x: angle.cos(), y: angle.sin() } * (radius + beyond_rim)
      put_finger(tab, place_of_hook(tab, number, offset: offset))
      tab.finger_up()
      expect text_of(tab, ".hook[aria-pressed=true]") == "{lantern}"
      expect tab.count(css(".picked-out")) == 0
      tab.press("2")
      wait(1s)
    }
  }
}

test "a finger doesn't pay for a hook that slides under it as the ring turns" {
  set_time_limit(120s)
  tab = open_game(touch_screen: (390, 800))
  tab.press("2")
  place = place_of_hook(tab, each(1, 3, 5, 7))

  // The finger comes down on a button, or on the floor, and then another button takes that place.
  tab.press(each("4", "5"))
  before = text_of(tab, ".hook.seen")
  put_finger(tab, place)
  tab.press("2")
  tab.finger_up()
  expect text_of(tab, ".hook.seen") == before
}

test "a finger that rests on a hook picks out its cubes, and pays nothing if it slides off" {
  tab = open_game(touch_screen: (390, 800))
  tab.press("3")
  put_finger(tab, place_of_hook(tab, 1))
  expect tab.count(css(".picked-out")) == 6
  slide_finger(tab, place_of_hook(tab, 1, offset: Point { x: 75.0, y: -15.0 }))
  tab.finger_up()
  expect tab.count(css(".picked-out")) == 0 and text_of(tab, ".hook.seen") == "3"
}

// Keeps a finger on the middle of a hook, lifts it, and returns the cubes that it picked out.
fn touch(tab: BrowserTab, number: Int, time: Duration) -> Text {
  put_finger(tab, place_of_hook(tab, number))
  wait(time)
  picked_out = squares(tab, ".picked-out")
  tab.finger_up()
  picked_out
}

// The lantern's hook and the shadows, such as "3|2 par 2".
fn score(tab: BrowserTab) -> Text {
  "{text_of(tab, ".hook[aria-pressed=true]")}|{text_of(tab, "#shadows")}"
}

test "lifting a finger that has rested on a forecast isn't a move, and a tap still pays" {
  set_time_limit(120s)
  tab = open_game(touch_screen: (390, 800))
  for target in [hook_button(1), square("1-1-1"), "Undo"] { tab.tap(target) }
  expect touch(tab, 3, 3s) == "1-1-3 2-1-3"
  _ = touch(tab, 5, 600ms)
  expect tab.count(css(".picked-out")) == 0 and score(tab) == "1|1 par 2"
  tab.tap("Redo")
  expect text_of(tab, "#cubes") == "26 cubes"
  _ = touch(tab, 3, 300ms)
  expect score(tab) == "3|2 par 2"
}

test "a hook without a forecast takes a touch of any length" {
  set_time_limit(120s)
  tab = open_game(touch_screen: (390, 800))
  _ = touch(tab, 3, 3s)
  expect score(tab) == "3|1 par 2"
  for number in [5, 3] {
    tab.tap("Clues")
    _ = touch(tab, number, 3s)
    expect score(tab) == "{number}|2 par 2"
  }
}

test "a touch is a rest from half a second on" {
  (time, after) = each((499ms, "3|2 par 2"), (500ms, "1|1 par 2"))
  tab = open_game(touch_screen: (390, 800))
  tab.press("1")
  _ = touch(tab, 3, time)
  expect score(tab) == after
}

// Any move would change one of these, if only by clearing the answer to a check.
fn all_of_game(tab: BrowserTab) -> List<Text> {
  [
    tab.stored(:local, "shadows-on-the-tent-scout") else "",
    score(tab),
    text_of(tab, ".news"),
    "{tab.is_enabled("Undo")} {tab.is_enabled("Redo")}",
  ]
}

type Use = hover | focus | touch(Duration) | canceled_touch | slow_click | slow_key

const uses: List<Use> = [
  :hover, :focus, :canceled_touch, :slow_click, :slow_key, :touch(0ms), :touch(499ms),
  :touch(500ms), :touch(500ms), :touch(501ms), :touch(2s), :touch(10s),
]

fn use_hook(tab: BrowserTab, number: Int, use: Use) {
  match use {
    :hover => tab.hover(hook_button(number))
    :focus => tab.focus(hook_button(number))
    :touch(time) => {
      put_finger(tab, place_of_hook(tab, number))
      wait(time)
      tab.finger_up()
    }
    :canceled_touch => {
      put_finger(tab, place_of_hook(tab, number))
      tab.cancel_touch()
    }
    :slow_click => {
      tab.hover(hook_button(number))
      tab.pointer_down()
      wait(1s)
      tab.pointer_up()
    }
    :slow_key => {
      tab.focus(hook_button(number))
      tab.key_down("space")
      wait(1s)
      tab.key_up("space")
    }
  }
}

test "in drawn orders, each way of choosing a hook hangs the lantern, and no way of looking is a move" {
  set_time_limit(240s)
  var rng = random.new(each<u64>(1, 2, 3))
  tab = open_game(touch_screen: (390, 800))
  tab.tap(level_button(:scout))
  var order = uses + uses
  rng.shuffle(edit order)
  for use in order {
    tab.hover(css("h1"))
    if rng.below(5) == 0 { tab.tap("Clues") }
    for target in [square("1-1-1"), "Undo", "Check my model"] { tab.tap(target) }
    number = 1 + rng.below(8)
    has_forecast = tab.count(css("[aria-label^='Hook {number},'] .forecast")) == 1
    is_looking = match use {
      :hover | :focus | :canceled_touch => true
      :touch(time) => has_forecast and time >= 500ms
      :slow_click | :slow_key => false
    }

    before = all_of_game(tab)
    use_hook(tab, number, use)
    if is_looking {
      expect (use, all_of_game(tab)) == (use, before)
    } else {
      expect (use, text_of(tab, ".hook[aria-pressed=true], .news")) == (use, "{number}")
    }

    if use is :touch(_) | :canceled_touch { expect tab.count(css(".picked-out, .dimmed")) == 0 }
    wait(1s)
  }
}

test "a rest is free if the forecast comes or goes while the finger is down" {
  set_time_limit(120s)
  tab = open_game(touch_screen: (390, 800))
  tab.press("1")
  if each(false, true) { tab.tap("Clues") }
  put_finger(tab, place_of_hook(tab, 3))
  tab.press_in("Clues", "space")
  wait(1s)
  tab.finger_up()
  expect score(tab) == "1|1 par 2"
}
