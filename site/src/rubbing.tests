// Several fingers on the tent at once. Places are in the units of its picture, which is 640 wide.
import random { Rng }
import test_tabs { BrowserTab, css }
import ./helpers { go_to_level, hang, open_game, put_finger, slide_finger, square, text_of }
import ./rules/plane { Point }

with test_tabs

fn open_ranger() -> BrowserTab {
  tab = open_game(touch_screen: (390, 800))
  go_to_level(tab, :ranger)
  hang(tab, 1)
  tab
}

fn cubes(tab: BrowserTab) -> Int {
  text_of(tab, "#cubes").cut(' ').0.to_int() else panic("it starts with a number")
}

fn cubes_after(tab: BrowserTab, button: Str) -> Int {
  tab.click(button)
  cubes(tab)
}

const left = Point { x: 150.0, y: 170.0 }
const middle = Point { x: 320.0, y: 170.0 }
const right = Point { x: 490.0, y: 170.0 }

const on_floor = Point { x: 60.0, y: 500.0 }
const on_wall = Point { x: 150.0, y: 430.0 }
const on_curtain = Point { x: 60.0, y: 160.0 }

test "a stroke is one step, though another finger comes to rest halfway" {
  set_time_limit(120s)
  tab = open_ranger()
  put_finger(tab, left)
  slide_finger(tab, middle)
  put_finger(tab, each(on_floor, on_wall, on_curtain), finger: 2)
  slide_finger(tab, right)
  for finger in [1, 2] { tab.finger_up(finger: finger) }
  expect cubes(tab) == 99 and cubes_after(tab, "Undo") == 125
  expect text_of(tab, ".hook[aria-pressed=true]") == "1" and cubes_after(tab, "Redo") == 99
}

test "strokes that follow one another are separate steps, while another finger rests" {
  set_time_limit(120s)
  tab = open_ranger()
  put_finger(tab, each(on_floor, on_wall, on_curtain), finger: 2)
  for (from, to) in [(left, middle), (middle, right)] {
    put_finger(tab, from)
    slide_finger(tab, to)
    tab.finger_up()
  }

  tab.finger_up(finger: 2)
  expect cubes(tab) == 99 and cubes_after(tab, "Undo") == 104 and cubes_after(tab, "Undo") == 125
}

// How many cubes each Undo gives, back to the solid block.
fn undo_all(tab: BrowserTab) -> List<Int> {
  var counts = List<Int>()
  while not tab.is_disabled("Undo") { counts.push(cubes_after(tab, "Undo")) }

  // The last Undo took the lantern down.
  counts[..counts.size - 1]
}

test "a finger that slid without carving only rests, unless it goes on to carve" {
  set_time_limit(120s)
  tab = open_ranger()
  put_finger(tab, Point { x: 300.0, y: 300.0 }, finger: 2)
  slide_finger(tab, Point { x: 300.0, y: 340.0 }, finger: 2)
  for (from, to) in [(left, middle), (middle, right)] {
    put_finger(tab, from)
    slide_finger(tab, to)
    tab.finger_up()
  }

  goes_on = each(false, true)
  if goes_on { slide_finger(tab, Point { x: 220.0, y: 430.0 }, finger: 2) }
  tab.finger_up(finger: 2)
  expect (cubes(tab) < 99) == goes_on
  expect undo_all(tab) == if goes_on { [125].list() } else { [104, 125] }
}

// `since` is the first change to the model that could have come during this finger's stroke.
data Finger { place: Point, can_rub: Bool, since: Int? = none, has_carved: Bool = false }

// The slow model lists every change to the model, and marks those that don't begin a step.
data Change { cubes_before: Int, is_joined: Bool = false }

fn join_changes_during(finger: Finger, edit changes: List<Change>) {
  if finger.has_carved and finger.since is some(first) {
    for i in first + 1..changes.size { changes[i].is_joined = true }
  }
}

// Most of these are on the red.
fn draw_place(edit rng: Rng) -> Point {
  (x, y) = if rng.below(3) == 0 { (170.0, 340.0) } else { (320.0, 110.0) }
  Point { x: x + 150.0 * rng.float(), y: y + 110.0 * rng.float() }
}

type Deed = put_down | slide | tremble | lift | other_step

const deeds: List<Deed> = [:slide, :slide, :slide, :tremble, :tremble, :lift, :lift, :lift]

test "whatever three fingers do, each stroke that carves is one step, with all that's carved meanwhile" {
  set_time_limit(240s)
  var rng = random.new(each<u64>(1, 2, 3, 4, 5, 6))
  tab = open_ranger()
  var fingers = Map<Int, Finger>(), changes = List<Change>()
  for turn in 0..48 {
    is_ending = turn >= 45
    number = 1 + if is_ending { turn % 3 } else { rng.below(3) }
    if is_ending and not fingers.has(number) { continue }
    deed = if is_ending {
      Deed.lift
    } else if rng.below(20) == 0 {
      :other_step
    } else if fingers.has(number) {
      deeds[rng.below(deeds.size)]
    } else {
      :put_down
    }

    before = cubes(tab)
    match deed {
      :put_down => {
        can_rub = rng.below(4) > 0
        place = if can_rub { draw_place(edit rng) } else { [on_floor, on_curtain][rng.below(2)] }
        fingers[number] = Finger { place, can_rub }
        put_finger(tab, place, finger: number)
      }
      :slide | :tremble => {
        edit finger = fingers[number]
        if deed == :slide and finger.can_rub {
          finger.place.x += if finger.place.x < 320.0 { 30.0 } else { -30.0 }
          finger.since = finger.since else changes.size
        }

        slide_finger(tab, finger.place + Point { y: 6.0 * rng.float() }, finger: number)

        // Even a finger on the red carves nothing for as long as it only rests.
        expect finger.since is not none or cubes(tab) == before
      }
      :lift => tab.finger_up(finger: number)
      :other_step => {
        for _, finger in fingers { join_changes_during(finger, edit changes) }
        for _, edit finger in fingers {
          finger.since = finger.since.map(_ => changes.size + 1)
          finger.has_carved = false
        }

        tab.press_in(square("1-1-1"), "enter")
      }
    }

    if cubes(tab) != before {
      changes.push(Change { cubes_before: before })
      if deed != :other_step { fingers[number].has_carved = true }
    }

    if deed == :lift and fingers.swap_remove(number) is some(finger) {
      join_changes_during(finger, edit changes)
    }
  }

  expect changes.size >= 3
  expect undo_all(tab)
    == changes.filter(it => not it.is_joined).map(it => it.cubes_before).reversed()
}
