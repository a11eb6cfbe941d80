// Taps and rubs on the wall, by the mouse, one finger or several, and the steps that they make.
// Places are in the units of the tent's picture. wall.tests holds them against the ray caster.
import random { Rng }
import test_tabs { BrowserTab, css }
import ./helpers {
  behind, color_behind, go_to_level, hang, hook_button, is_lit, is_red, is_scrolled_by_finger,
  open_game, point_behind, point_in, press_and_release, put_finger, slide_finger, square, text_of,
  undo_the_only_hook, whereabouts,
}
import ./rules/game { Game }
import ./rules/hooks { Hook }
import ./rules/plane { Point }

with test_tabs

test "a tap on the red carves the cubes that throw it, and the wall there lights up" {
  tab = open_game()
  hang(tab, 2)
  expect is_red(color_behind(tab, "3-3-1"))
  point_behind(tab, "3-3-1")
  press_and_release(tab)

  // That ray passes through the top left cube at the front, and the one behind it.
  expect text_of(tab, "#cubes") == "25 cubes" and is_lit(color_behind(tab, "3-3-1"))
}

test "a tap carves nothing in the dark, or before the lantern is hung" {
  tab = open_game()
  point_behind(tab, "3-3-1")
  press_and_release(tab)
  hang(tab, 2)
  point_behind(tab, "2-2-2")
  press_and_release(tab)
  expect text_of(tab, "#cubes") == "27 cubes"
  undo_the_only_hook(tab)
}

test "a quick rub carves the red that it passes over between two events" {
  tab = open_game()
  hang(tab, 2)
  point_in(tab, "#tent", 640.0, 120.0, behind("3-3-1").y)
  tab.pointer_down()
  point_in(tab, "#tent", 640.0, 520.0, behind("3-3-1").y)
  tab.pointer_up()
  expect is_lit(color_behind(tab, "3-3-1"))
}

test "one rub is one step to undo" {
  tab = open_game()
  hang(tab, 2)
  point_behind(tab, "1-3-1")
  tab.pointer_down()
  for cube in ["2-3-1", "3-3-1"] { point_behind(tab, cube) }
  tab.pointer_up()
  expect not is_red(color_behind(tab, "2-3-1")) and not is_red(color_behind(tab, "3-3-1"))
  tab.click("Undo")
  expect text_of(tab, "#cubes") == "27 cubes"
  undo_the_only_hook(tab)
}

test "two rubs are two steps to undo" {
  tab = open_game()
  hang(tab, 2)
  for cube in ["3-3-1", "2-3-1"] {
    point_behind(tab, cube)
    press_and_release(tab)
  }

  tab.click("Undo")
  expect text_of(tab, "#cubes") == "25 cubes"
}

test "what a rub carves after an Undo in the middle of it can be undone too" {
  tab = open_game()
  hang(tab, 2)
  point_behind(tab, "1-3-1")
  tab.pointer_down()
  point_behind(tab, "2-3-1")
  tab.press("ctrl+z")
  point_behind(tab, "3-3-1")
  tab.pointer_up()
  expect text_of(tab, "#cubes") != "27 cubes"
  tab.press("ctrl+z")
  expect text_of(tab, "#cubes") == "27 cubes"
}

type Interruption = undo | redo | square | refill | hook | carving_elsewhere | hook_elsewhere

fn interrupt(tab: BrowserTab, interruption: Interruption) {
  match interruption {
    :undo => tab.press("ctrl+z")
    :redo => for key in ["ctrl+z", "ctrl+shift+z"] { tab.press(key) }
    :square => tab.press_in(square("1-1-3"), "enter")
    :refill => tab.press_in("Refill the block", "enter")
    :hook => for key in ["1", "2"] { tab.press(key) }
    :carving_elsewhere => open_game().click(square("1-1-3"))
    :hook_elsewhere => {
      other = open_game()
      for key in ["1", "2"] { other.press(key) }
    }
  }
}

test "whatever move comes in the middle of a rub, Undo takes back just the rest of the rub" {
  set_time_limit(120s)
  tab = open_game()
  hang(tab, 2)
  point_behind(tab, "1-3-1")
  tab.pointer_down()
  point_behind(tab, "2-3-1")
  expect text_of(tab, "#cubes") != "27 cubes"
  interrupt(tab, Interruption.all[each(0..Interruption.all.size)])
  before = text_of(tab, "#cubes")
  point_behind(tab, "3-3-1")
  tab.pointer_up()
  expect text_of(tab, "#cubes") != before and tab.is_disabled("Redo")
  tab.press("ctrl+z")
  expect text_of(tab, "#cubes") == before
}

test "a rub stays one step through a move that isn't a step" {
  set_time_limit(120s)
  var game = Game(:scout, 1)
  for hook in [Hook.one, :three] { game.hang_lantern(hook) }
  tab = open_game(saved: game)
  point_in(tab, "#tent", 640.0, 100.0, 200.0)
  tab.pointer_down()
  point_in(tab, "#tent", 640.0, 540.0, 200.0)
  halfway = text_of(tab, "#cubes")
  tab.press_in(each(hook_button(3), "Check my model"), "enter")
  point_in(tab, "#tent", 640.0, 100.0, 380.0)
  tab.pointer_up()
  expect halfway != "64 cubes" and text_of(tab, "#cubes") != halfway
  tab.click("Undo")
  expect whereabouts(tab) == "hook 3, 64 cubes" and tab.is_disabled("Undo")
}

test "a finger rubs up or down a tall stripe, and the page stays still" {
  tab = open_game(touch_screen: (390, 800))
  hang(tab, 2)
  (foot, top) = (Point { x: 198.0, y: 320.0 }, Point { x: 198.0, y: 114.0 })
  (from, to) = each((foot, top), (top, foot))
  expect not is_scrolled_by_finger(tab, from, to)
  expect text_of(tab, "#cubes") == "25 cubes"
  tab.click("Undo")
  expect text_of(tab, "#cubes") == "27 cubes"
}

test "a finger's quick rub carves as much while another finger rests on the tent" {
  set_time_limit(120s)
  tab = open_game()
  tab.resize(7600, 800)
  go_to_level(tab, :ranger)
  hang(tab, 1)

  // A slide is eight moves, so the first of these crosses the whole shadow.
  tab.finger_down(css("#tent"), 120.0, 140.0)
  tab.finger_move(css("#tent"), 3320.0, 140.0)
  tab.finger_up()
  alone = text_of(tab, "#cubes")
  tab.click("Undo")
  tab.finger_down(css(".stage"), 40.0, 300.0, finger: 2)
  tab.finger_down(css("#tent"), 120.0, 140.0)
  tab.finger_move(css("#tent"), 3320.0, 140.0)
  for finger in [1, 2] { tab.finger_up(finger: finger) }
  expect text_of(tab, "#cubes") == alone and alone != "125 cubes"
}

fn open_ranger() -> BrowserTab {
  tab = open_game(touch_screen: (390, 800))
  go_to_level(tab, :ranger)
  hang(tab, 1)
  tab
}

fn cubes(tab: BrowserTab) -> Int {
  text_of(tab, "#cubes").cut(' ').0.to_int() else panic("it starts with a number")
}

fn cubes_after(tab: BrowserTab, button: Str) -> Int {
  tab.click(button)
  cubes(tab)
}

const left = Point { x: 150.0, y: 170.0 }
const middle = Point { x: 320.0, y: 170.0 }
const right = Point { x: 490.0, y: 170.0 }

const on_floor = Point { x: 60.0, y: 500.0 }
const on_wall = Point { x: 150.0, y: 430.0 }
const on_curtain = Point { x: 60.0, y: 160.0 }

test "a tap carves while another finger rests on the floor, but not on the wall" {
  (resting_place, cubes_left) = each((on_floor, 26), (Point { x: 320.0, y: 276.0 }, 27))
  tab = open_game(touch_screen: (390, 800))
  hang(tab, 2)
  put_finger(tab, resting_place, finger: 2)
  put_finger(tab, Point { x: 198.0, y: 140.0 })
  for finger in [1, 2] {
    tab.finger_up(finger: finger)
    expect cubes(tab) == cubes_left
  }
}

test "a stroke is one step, though another finger comes to rest halfway" {
  set_time_limit(120s)
  tab = open_ranger()
  put_finger(tab, left)
  slide_finger(tab, middle)
  put_finger(tab, each(on_floor, on_wall, on_curtain), finger: 2)
  slide_finger(tab, right)
  for finger in [1, 2] { tab.finger_up(finger: finger) }
  expect cubes(tab) == 99 and cubes_after(tab, "Undo") == 125
  expect text_of(tab, ".hook[aria-pressed=true]") == "1" and cubes_after(tab, "Redo") == 99
}

test "strokes that follow one another are separate steps, while another finger rests" {
  set_time_limit(120s)
  tab = open_ranger()
  put_finger(tab, each(on_floor, on_wall, on_curtain), finger: 2)
  for (from, to) in [(left, middle), (middle, right)] {
    put_finger(tab, from)
    slide_finger(tab, to)
    tab.finger_up()
  }

  tab.finger_up(finger: 2)
  expect cubes(tab) == 99 and cubes_after(tab, "Undo") == 104 and cubes_after(tab, "Undo") == 125
}

// How many cubes each Undo gives, back to the solid block.
fn undo_all(tab: BrowserTab) -> List<Int> {
  var counts = List<Int>()
  while not tab.is_disabled("Undo") { counts.push(cubes_after(tab, "Undo")) }

  // The last Undo took the lantern down.
  counts[..counts.size - 1]
}

test "a finger that slid without carving only rests, unless it goes on to carve" {
  set_time_limit(120s)
  tab = open_ranger()
  put_finger(tab, Point { x: 300.0, y: 300.0 }, finger: 2)
  slide_finger(tab, Point { x: 300.0, y: 340.0 }, finger: 2)
  for (from, to) in [(left, middle), (middle, right)] {
    put_finger(tab, from)
    slide_finger(tab, to)
    tab.finger_up()
  }

  goes_on = each(false, true)
  if goes_on { slide_finger(tab, Point { x: 220.0, y: 430.0 }, finger: 2) }
  tab.finger_up(finger: 2)
  expect (cubes(tab) < 99) == goes_on
  expect undo_all(tab) == if goes_on { [125].list() } else { [104, 125] }
}

// `since` is the first change to the model that could have come during this finger's stroke.
data Finger { place: Point, can_rub: Bool, since: Int? = none, has_carved: Bool = false }

// The slow model lists every change to the model, and marks those that don't begin a step.
data Change { cubes_before: Int, is_joined: Bool = false }

fn join_changes_during(finger: Finger, edit changes: List<Change>) {
  if finger.has_carved and finger.since is some(first) {
    for i in first + 1..changes.size { changes[i].is_joined = true }
  }
}

// Most of these are on the red.
fn draw_place(edit rng: Rng) -> Point {
  (x, y) = if rng.below(3) == 0 { (170.0, 340.0) } else { (320.0, 110.0) }
  Point { x: x + 150.0 * rng.float(), y: y + 110.0 * rng.float() }
}

type Deed = put_down | slide | tremble | lift | other_step

const deeds: List<Deed> = [:slide, :slide, :slide, :tremble, :tremble, :lift, :lift, :lift]

test "whatever three fingers do, each stroke that carves is one step, with all that's carved meanwhile" {
  set_time_limit(240s)
  var rng = random.new(each<u64>(1, 2, 3, 4, 5, 6))
  tab = open_ranger()
  var fingers = Map<Int, Finger>(), changes = List<Change>()
  for turn in 0..48 {
    is_ending = turn >= 45
    number = 1 + if is_ending { turn % 3 } else { rng.below(3) }
    if is_ending and not fingers.has(number) { continue }
    deed = if is_ending {
      Deed.lift
    } else if rng.below(20) == 0 {
      :other_step
    } else if fingers.has(number) {
      deeds[rng.below(deeds.size)]
    } else {
      :put_down
    }

    before = cubes(tab)
    match deed {
      :put_down => {
        can_rub = rng.below(4) > 0
        place = if can_rub { draw_place(edit rng) } else { [on_floor, on_curtain][rng.below(2)] }
        fingers[number] = Finger { place, can_rub }
        put_finger(tab, place, finger: number)
      }
      :slide | :tremble => {
        edit finger = fingers[number]
        if deed == :slide and finger.can_rub {
          finger.place.x += if finger.place.x < 320.0 { 30.0 } else { -30.0 }
          finger.since = finger.since else changes.size
        }

        slide_finger(tab, finger.place + Point { y: 6.0 * rng.float() }, finger: number)

        // Even a finger on the red carves nothing for as long as it only rests.
        expect finger.since is not none or cubes(tab) == before
      }
      :lift => tab.finger_up(finger: number)
      :other_step => {
        for _, finger in fingers { join_changes_during(finger, edit changes) }
        for _, edit finger in fingers {
          finger.since = finger.since.map(_ => changes.size + 1)
          finger.has_carved = false
        }

        tab.press_in(square("1-1-1"), "enter")
      }
    }

    if cubes(tab) != before {
      changes.push(Change { cubes_before: before })
      if deed != :other_step { fingers[number].has_carved = true }
    }

    if deed == :lift and fingers.swap_remove(number) is some(finger) {
      join_changes_during(finger, edit changes)
    }
  }

  expect changes.size >= 3
  expect undo_all(tab)
    == changes.filter(it => not it.is_joined).map(it => it.cubes_before).reversed()
}
