import test_tabs { BrowserTab, TestColor, css }
import ./helpers { hang, hook_button, open_game, point_in, press_and_release, square, text_of }
import ./pictures/camera { Camera, Face }
import ./rules/known_tents { name_of }
import ./rules/shape { all_cells }

with test_tabs

fn point_at_model(tab: BrowserTab, x: F64 = 260.0) { point_in(tab, "#model", 520.0, x, 170.0) }

test "a tap carves a cube, and the other tool puts one back" {
  tab = open_game()
  expect text_of(tab, "#cubes") == "27 cubes"
  point_at_model(tab)
  press_and_release(tab)
  expect text_of(tab, "#cubes") == "26 cubes"
  tab.click("Put back")
  point_at_model(tab)
  press_and_release(tab)
  expect text_of(tab, "#cubes") == "27 cubes"
}

test "a right click uses the other tool" {
  tab = open_game()
  tab.click(css("#model"))
  expect text_of(tab, "#cubes") == "26 cubes"
  tab.right_click(css("#model"))
  expect text_of(tab, "#cubes") == "27 cubes"
}

fn cubes_after_click(tab: BrowserTab, with_shift: Bool) -> Text {
  if with_shift { tab.key_down("shift") }
  tab.click(css("#model"))
  if with_shift { tab.key_up("shift") }
  text_of(tab, "#cubes")
}

test "Shift uses the other tool, whichever is in hand" {
  tab = open_game()
  hang(tab, 2)
  expect [true, false, true].map(with_shift => cubes_after_click(tab, with_shift))
    == ["27 cubes", "26 cubes", "27 cubes"]
  tab.click("Put back")
  expect cubes_after_click(tab, true) == "26 cubes"
}

test "a drag, a tap beside the model and a canceled touch carve nothing" {
  tab = open_game()
  point_at_model(tab)
  tab.pointer_down()
  point_at_model(tab, x: 300.0)
  tab.pointer_up()
  point_at_model(tab, x: 10.0)
  press_and_release(tab)
  tab.finger_down(css("#model"), 200.0, 150.0)
  tab.cancel_touch()
  expect text_of(tab, "#cubes") == "27 cubes" and tab.is_disabled("Undo")
}

test "carving and refilling can be undone and redone" {
  tab = open_game()
  tab.click(css("#model"))
  tab.click(css("#model"))
  tab.click("Refill the block")
  expect text_of(tab, "#cubes") == "27 cubes"
  for (button, cubes) in [("Undo", 25), ("Undo", 26), ("Redo", 25)] {
    tab.click(button)
    expect text_of(tab, "#cubes") == "{cubes} cubes"
  }
}

test "the model turns to the lantern's view, and comes back to it after a drag" {
  tab = open_game()
  hang(tab, 4)
  expect tab.is_disabled("Lantern's view")
  point_at_model(tab)
  tab.pointer_down()
  point_at_model(tab, x: 400.0)
  tab.pointer_up()
  tab.click("Lantern's view")
  expect tab.is_disabled("Lantern's view")

  // Hook 4 is high in the northeast, so that corner of the top layer is in the middle.
  tab.click(css("#model"))
  expect tab.attribute(square("3-1-3"), "aria-pressed") == "false"
}

// The nine faces of Cub's solid block that look toward hook 3, as seen from there.
fn faces_toward_hook_three() -> List<Face> {
  eye = Camera {
    orbit: camera.orbit_at(:three),
    center: Point { x: 260.0, y: 170.0 },
    radius: 166.0,
  }

  eye.faces(all_cells(3).map(cell => Cube { cell }), 3).filter(face => face.facing == :east)
}

// `right` and `down` each run from -10 to 10 across the face.
fn color_on(tab: BrowserTab, face: Face, right: F64, down: F64) -> TestColor {
  [high_left, low_left, low_right, high_right] = face.outline.corners else panic("it has four")
  spot = face.outline.middle()
    + (low_right + high_right - low_left - high_left) * (right / 40.0)
    + (low_left + low_right - high_left - high_right) * (down / 40.0)
  scale = tab.bounding_box(css("#model")).width / 520.0
  tab.color_at(css("#model"), spot.x * scale, spot.y * scale)
}

fn lightness(color: TestColor) -> Int { (color.r + color.g + color.b) / 3 }

test "each cube of the model shows its mark by symbol and by shade, in its layer's color" {
  set_time_limit(120s)
  tab = open_game()
  hang(tab, 3)
  tab.hover(css("h1"))
  var found = Set<Text>()
  for face in faces_toward_hook_three() {
    panel = color_on(tab, face, -7.0, -7.0)
    by_shade = if lightness(panel) < 85 {
      "ruled out"
    } else if lightness(panel) < 180 {
      "sure"
    } else {
      "in doubt"
    }

    // Each of these spots is on just one of the three symbols.
    by_symbol = [("ruled out", 3.5, 3.5), ("sure", -4.6, 0.9), ("in doubt", 0.0, -6.3)]
      .filter(((_, x, y)) => (lightness(color_on(tab, face, x, y)) - lightness(panel)).abs() > 60)
      .map(it => it.0)
    expect tab.name_of(square(name_of(face.cell))).ends_with(by_shade) and by_symbol == [by_shade]
    found.add(by_shade)

    // From the bottom up, the layers are green, blue and purple.
    expect [panel.g > panel.b, panel.b > panel.g > panel.r, panel.r > panel.g].find(true)
      == face.cell.y
  }

  expect found.size == 3
  tab.click("Clues")
  for face in faces_toward_hook_three() {
    for (x, y) in [(3.5, 3.5), (-4.6, 0.9), (0.0, -6.3)] {
      expect color_on(tab, face, x, y) == color_on(tab, face, -7.0, -7.0)
    }
  }
}

test "pointing at a hook dims all of the model but its cubes, unless clues are off" {
  set_time_limit(120s)
  tab = open_game()
  hang(tab, 3)

  // These two are on the near face, and only the first is in hook 1's forecast.
  faces = ["1-3-3", "1-1-3"].flat_map(
    name => faces_toward_hook_three().filter(it => name_of(it.cell) == name)
  )
  for is_on in [true, false] {
    tab.hover(css("h1"))
    before = faces.map(face => lightness(color_on(tab, face, 6.0, 7.0)))
    tab.hover(hook_button(1))
    after = faces.map(face => lightness(color_on(tab, face, 6.0, 7.0)))
    expect if is_on { after[0] > before[0] and after[1] < before[1] - 15 } else { after == before }
    tab.click("Clues")
  }
}

test "a forecast's cube is outlined on the model once it has been carved" {
  tab = open_game()
  hang(tab, 3)
  tab.click(square("1-3-3"))
  face = faces_toward_hook_three().filter(it => name_of(it.cell) == "1-3-3")[0]
  tab.hover(css("h1"))
  expect lightness(color_on(tab, face, 0.0, 10.0)) < 230
  tab.hover(hook_button(1))
  expect lightness(color_on(tab, face, 0.0, 10.0)) > 240
}
