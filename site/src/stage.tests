import test_tabs { css, open_tab, wait }
import ./helpers {
  carve_first_stack, color_behind, hang, hook_button, is_blue, is_dark, is_red, open_game, point_in,
  press_and_release, square, tent_color, text_of, thrown_by_hook_two,
}
import ./rules/known_tents { known_stack, name_of }

with test_tabs

test "each hook counts as one shadow, however often it's used" {
  tab = open_game()
  expect text_of(tab, "#shadows") == "0 par 2" and tab.is_visible(css(".invitation"))
  for number in [3, 8, 3] { hang(tab, number) }
  expect text_of(tab, "#shadows") == "2 par 2" and not tab.is_visible(css(".invitation"))
  expect text_of(tab, ".hook.seen") == "3|8" and text_of(tab, ".hook[aria-pressed=true]") == "3"
}

test "the wall is dark behind every hidden cube, and not behind the gaps" {
  set_time_limit(120s)
  tab = open_game()
  hang(tab, 2)
  for cell in known_stack(:cub, 1).cubes() { expect is_dark(color_behind(tab, name_of(cell))) }
  expect not is_dark(color_behind(tab, "3-3-1")) and not is_dark(color_behind(tab, "2-3-1"))
}

test "no shadow shows while the lantern is on its way" {
  set_time_limit(120s)
  tab = open_tab("/")
  tab.set_frame_rate(10)
  hang(tab, 1)
  wait(1500ms)
  expect is_dark(tent_color(tab, 320.0, 276.0))
  hang(tab, 2)
  wait(300ms)
  expect tent_color(tab, 320.0, 276.0).r > 90
}

test "a lantern that changes its mind on the way ends up at the last hook" {
  set_time_limit(120s)
  tab = open_tab("/")
  tab.set_frame_rate(10)
  tab.click("Hook 6, high")
  wait(200ms)
  tab.press_in(hook_button(2), "enter")
  wait(1500ms)
  expect is_dark(color_behind(tab, "1-3-1")) and not is_dark(color_behind(tab, "3-3-1"))
}

test "carving a cube that belongs leaves a blue gap" {
  tab = open_game()
  hang(tab, 2)

  // Only the bottom left cube at the front shades this spot.
  spot = thrown_by_hook_two(-27.0, -27.0, 27.0)
  expect is_dark(tent_color(tab, spot.x, spot.y))
  point_in(tab, "#model", 520.0, 170.0, 250.0)
  press_and_release(tab)
  tab.hover(css("h1"))
  expect is_blue(tent_color(tab, spot.x, spot.y))
}

test "a double click on a hook costs one shadow, though the ring turns under it" {
  tab = open_game()
  tab.double_click("Hook 5, level")
  expect text_of(tab, ".hook.seen") == "5"
}

test "a last sliver gets a ring, and a tap in the ring carves the cube that throws it" {
  set_time_limit(120s)
  tab = open_game()
  hang(tab, 2)
  carve_first_stack(tab)
  expect is_dark(tent_color(tab, 412.0, 246.0))

  // This extra cube pokes out of the shadow at (429, 246), and a ring's radius is 17.
  tab.click(square("3-1-2"))
  point_in(tab, "#tent", 640.0, 20.0, 20.0)
  expect is_red(tent_color(tab, 412.0, 246.0))
  point_in(tab, "#tent", 640.0, 429.0, 246.0)
  press_and_release(tab)
  expect text_of(tab, "#cubes") == "12 cubes"
}
