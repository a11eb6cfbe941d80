import test_tabs { BrowserTab, TestColor, css, open_tab, wait }
import ./helpers {
  carve_first_stack, go_to_level, hang, hook_button, is_blue, is_dark, is_lit, is_red, open_game,
  point_in, press_and_release, square, tent_color, text_of, undo_the_only_hook,
}
import ./rules/known_tents { cell_named, known_stack, name_of }
import ./rules/plane { Point }

with test_tabs

// Where hook 2 throws a point of the tent, worked out by similar triangles. The lantern is at
// (40, 0, 96), the wall is 240 from it, and the block's shadow is centered on x = -96.8.
fn thrown_by_hook_two(x: F64, y: F64, z: F64) -> Point {
  enlargement = 240.0 / (96.0 - z)
  Point {
    x: 320.0 + 1.5 * (40.0 + (x - 40.0) * enlargement + 96.8),
    y: 276.0 - 1.5 * y * enlargement,
  }
}

fn behind(cube: Str) -> Point {
  cell = cell_named(cube)
  thrown_by_hook_two(F64(cell.x - 1) * 20.0, F64(cell.y - 1) * 20.0, F64(cell.z - 1) * 20.0)
}

fn color_behind(tab: BrowserTab, cube: Str) -> TestColor {
  tent_color(tab, behind(cube).x, behind(cube).y)
}

fn point_behind(tab: BrowserTab, cube: Str) {
  point_in(tab, "#tent", 640.0, behind(cube).x, behind(cube).y)
}

test "each hook counts as one shadow, however often it's used" {
  tab = open_game()
  expect text_of(tab, "#shadows") == "0 par 2" and tab.is_visible(css(".invitation"))
  for number in [3, 8, 3] { hang(tab, number) }
  expect text_of(tab, "#shadows") == "2 par 2" and not tab.is_visible(css(".invitation"))
  expect text_of(tab, ".hook.seen") == "3|8" and text_of(tab, ".hook[aria-pressed=true]") == "3"
}

test "the wall is dark behind every hidden cube, and not behind the gaps" {
  set_time_limit(120s)
  tab = open_game()
  hang(tab, 2)
  for cell in known_stack(:cub, 1).cubes() { expect is_dark(color_behind(tab, name_of(cell))) }
  expect not is_dark(color_behind(tab, "3-3-1")) and not is_dark(color_behind(tab, "2-3-1"))
}

test "no shadow shows while the lantern is on its way" {
  set_time_limit(120s)
  tab = open_tab("/")
  tab.set_frame_rate(10)
  hang(tab, 1)
  wait(1500ms)
  expect is_dark(tent_color(tab, 320.0, 276.0))
  hang(tab, 2)
  wait(300ms)
  expect tent_color(tab, 320.0, 276.0).r > 90
}

test "a lantern that changes its mind on the way ends up at the last hook" {
  set_time_limit(120s)
  tab = open_tab("/")
  tab.set_frame_rate(10)
  tab.click("Hook 6, high")
  wait(200ms)
  tab.press_in(hook_button(2), "enter")
  wait(1500ms)
  expect is_dark(color_behind(tab, "1-3-1")) and not is_dark(color_behind(tab, "3-3-1"))
}

test "a tap on the red carves the cubes that throw it, and the wall there lights up" {
  tab = open_game()
  hang(tab, 2)
  expect is_red(color_behind(tab, "3-3-1"))
  point_behind(tab, "3-3-1")
  press_and_release(tab)

  // That ray passes through the top left cube at the front, and the one behind it.
  expect text_of(tab, "#cubes") == "25 cubes" and is_lit(color_behind(tab, "3-3-1"))
}

test "a tap carves nothing in the dark, or before the lantern is hung" {
  tab = open_game()
  point_behind(tab, "3-3-1")
  press_and_release(tab)
  hang(tab, 2)
  point_behind(tab, "2-2-2")
  press_and_release(tab)
  expect text_of(tab, "#cubes") == "27 cubes"
  undo_the_only_hook(tab)
}

test "one rub is one step to undo" {
  tab = open_game()
  hang(tab, 2)
  point_behind(tab, "1-3-1")
  tab.pointer_down()
  for cube in ["2-3-1", "3-3-1"] { point_behind(tab, cube) }
  tab.pointer_up()
  expect not is_red(color_behind(tab, "2-3-1")) and not is_red(color_behind(tab, "3-3-1"))
  tab.click("Undo")
  expect text_of(tab, "#cubes") == "27 cubes"
  undo_the_only_hook(tab)
}

test "two rubs are two steps to undo" {
  tab = open_game()
  hang(tab, 2)
  for cube in ["3-3-1", "2-3-1"] {
    point_behind(tab, cube)
    press_and_release(tab)
  }

  tab.click("Undo")
  expect text_of(tab, "#cubes") == "25 cubes"
}

test "what a rub carves after an Undo in the middle of it can be undone too" {
  tab = open_game()
  hang(tab, 2)
  point_behind(tab, "1-3-1")
  tab.pointer_down()
  point_behind(tab, "2-3-1")
  tab.press("ctrl+z")
  point_behind(tab, "3-3-1")
  tab.pointer_up()
  expect text_of(tab, "#cubes") != "27 cubes"
  tab.press("ctrl+z")
  expect text_of(tab, "#cubes") == "27 cubes"
}

type Interruption = undo | redo | square | refill | hook | carving_elsewhere | hook_elsewhere

fn interrupt(tab: BrowserTab, interruption: Interruption) {
  match interruption {
    :undo => tab.press("ctrl+z")
    :redo => for key in ["ctrl+z", "ctrl+shift+z"] { tab.press(key) }
    :square => tab.press_in(square("1-1-3"), "enter")
    :refill => tab.press_in("Refill the block", "enter")
    :hook => for key in ["1", "2"] { tab.press(key) }
    :carving_elsewhere => open_game().click(square("1-1-3"))
    :hook_elsewhere => {
      other = open_game()
      for key in ["1", "2"] { other.press(key) }
    }
  }
}

test "whatever move comes in the middle of a rub, Undo takes back just the rest of the rub" {
  set_time_limit(120s)
  tab = open_game()
  hang(tab, 2)
  point_behind(tab, "1-3-1")
  tab.pointer_down()
  point_behind(tab, "2-3-1")
  expect text_of(tab, "#cubes") != "27 cubes"
  interrupt(tab, Interruption.all[each(0..Interruption.all.size)])
  before = text_of(tab, "#cubes")
  point_behind(tab, "3-3-1")
  tab.pointer_up()
  expect text_of(tab, "#cubes") != before and tab.is_disabled("Redo")
  tab.press("ctrl+z")
  expect text_of(tab, "#cubes") == before
}

test "a quick rub carves the red that it passes over between two events" {
  tab = open_game()
  hang(tab, 2)
  point_in(tab, "#tent", 640.0, 120.0, behind("3-3-1").y)
  tab.pointer_down()
  point_in(tab, "#tent", 640.0, 520.0, behind("3-3-1").y)
  tab.pointer_up()
  expect is_lit(color_behind(tab, "3-3-1"))
}

test "a finger's quick rub carves as much while another finger rests on the tent" {
  set_time_limit(120s)
  tab = open_game()
  tab.resize(7600, 800)
  go_to_level(tab, :ranger)
  hang(tab, 1)

  // A slide is eight moves, so the first of these crosses the whole shadow.
  tab.finger_down(css("#tent"), 120.0, 140.0)
  tab.finger_move(css("#tent"), 3320.0, 140.0)
  tab.finger_up()
  alone = text_of(tab, "#cubes")
  tab.click("Undo")
  tab.finger_down(css(".stage"), 40.0, 300.0, finger: 2)
  tab.finger_down(css("#tent"), 120.0, 140.0)
  tab.finger_move(css("#tent"), 3320.0, 140.0)
  for finger in [1, 2] { tab.finger_up(finger: finger) }
  expect text_of(tab, "#cubes") == alone and alone != "125 cubes"
}

test "carving a cube that belongs leaves a blue gap" {
  tab = open_game()
  hang(tab, 2)

  // Only the bottom left cube at the front shades this spot.
  spot = thrown_by_hook_two(-27.0, -27.0, 27.0)
  expect is_dark(tent_color(tab, spot.x, spot.y))
  point_in(tab, "#model", 520.0, 170.0, 250.0)
  press_and_release(tab)
  tab.hover(css("h1"))
  expect is_blue(tent_color(tab, spot.x, spot.y))
}

test "a double click on a hook costs one shadow, though the ring turns under it" {
  tab = open_game()
  tab.double_click("Hook 5, level")
  expect text_of(tab, ".hook.seen") == "5"
}

test "a last sliver gets a ring, and a tap in the ring carves the cube that throws it" {
  set_time_limit(120s)
  tab = open_game()
  hang(tab, 2)
  carve_first_stack(tab)
  expect is_dark(tent_color(tab, 412.0, 246.0))

  // This extra cube pokes out of the shadow at (429, 246), and a ring's radius is 17.
  tab.click(square("3-1-2"))
  point_in(tab, "#tent", 640.0, 20.0, 20.0)
  expect is_red(tent_color(tab, 412.0, 246.0))
  point_in(tab, "#tent", 640.0, 429.0, 246.0)
  press_and_release(tab)
  expect text_of(tab, "#cubes") == "12 cubes"
}
