// Steps and questions that the page tests share.
import json
import test_tabs { BrowserTab, TestColor, css, open_blank_tab }
import ./rules/game { Game }
import ./rules/hooks { Hook }
import ./rules/known_tents { cell_named, known_stack, name_of }
import ./rules/levels { Level }
import ./rules/plane { Point }
import ./rules/rays { cells_on_ray, middle_of_block_shadow }
import ./rules/shadows { patches_from }
import ./rules/shape { Cell, all_cells }
import ./saves { pack }

// Opens the page without its animations, which are slow to run in a test. The browser may already
// have a `saved` game, or the text of an `old_save`. A `touch_screen` has a width and a height.
pub fn open_game(
  saved: Game? = none,
  old_save: Str? = none,
  touch_screen: (Int, Int)? = none,
  browser: Str = "tab",
) -> BrowserTab {
  tab = open_blank_tab(browser: browser)
  tab.set_reduced_motion(true)
  if touch_screen is some((width, height)) {
    tab.add_touch_screen()
    tab.resize(width, height)
  }

  if saved is some(game) {
    tab.store(:local, "shadows-on-the-tent-level", json.quote(game.level().name))
    tab.store(:local, "shadows-on-the-tent-{game.level().name}", json.encode(pack(game)))
  }

  if old_save is some(text) { tab.store(:local, "shadows-on-the-tent", text) }
  tab.visit("/")
  tab
}

// A game that has counted these hooks, and carved every cube that they rule out.
pub fn carved_by(level: Level, number: Int, hooks: [Hook], earlier_stars: Int = 0) -> Game {
  var game = Game(level, number, earlier_stars: earlier_stars)
  for hook in hooks {
    game.hang_lantern(hook)
    for index in 0..game.patches(hook).size { game.carve_along_beam(index) }
  }

  game
}

pub fn text_of(tab: BrowserTab, selector: Str) -> Text { tab.texts(css(selector)).join("|") }

// The tent, the stars, the hidden stack's cubes, the model's cubes and the shadows.
pub fn summary(tab: BrowserTab) -> Text {
  text_of(tab, "#number, #stars, .tally div:not(.proved) dd")
}

// Moves the pointer to a place in a canvas's picture, which is `width` units wide.
pub fn point_in(tab: BrowserTab, canvas: Str, width: F64, x: F64, y: F64) {
  scale = tab.bounding_box(css(canvas)).width / width
  tab.point_at(css(canvas), x * scale, y * scale)
}

pub fn press_and_release(tab: BrowserTab) {
  tab.pointer_down()
  tab.pointer_up()
}

// How many pixels there are to a unit of the tent's picture, which is 640 by 650.
fn tent_scale(tab: BrowserTab) -> F64 { tab.bounding_box(css("#tent")).width / 640.0 }

// Puts a finger down at a place in the tent's picture, on whatever is there.
pub fn put_finger(tab: BrowserTab, place: Point, finger: Int = 1) {
  // A step scrolls its target into view, so the whole section is the target only where it has to
  // be, for the hooks that hang below the picture.
  target = css(if place.y < 650.0 { ".stage" } else { ".tent" })
  (box, tent) = (tab.bounding_box(target), tab.bounding_box(css("#tent")))
  spot = Point { x: tent.x - box.x, y: tent.y - box.y } + place * tent_scale(tab)
  tab.finger_down(target, spot.x, spot.y, finger: finger)
}

pub fn slide_finger(tab: BrowserTab, place: Point, finger: Int = 1) {
  spot = place * tent_scale(tab)
  tab.finger_move(css(".stage"), spot.x, spot.y, finger: finger)
}

pub fn is_scrolled_by_finger(tab: BrowserTab, from: Point, to: Point) -> Bool {
  before = tab.bounding_box(css(".stage")).y
  put_finger(tab, from)
  slide_finger(tab, to)
  tab.finger_up()
  tab.bounding_box(css(".stage")).y != before
}

// The place in the tent's picture that's `offset` pixels from the middle of a hook's button.
pub fn place_of_hook(tab: BrowserTab, number: Int, offset: Point = Point {}) -> Point {
  (box, tent) = (tab.bounding_box(hook_button(number)), tab.bounding_box(css("#tent")))
  middle = Point { x: box.x - tent.x + box.width / 2.0, y: box.y - tent.y + box.height / 2.0 }
  (middle + offset) / tent_scale(tab)
}

// The color at a place in the tent's picture.
pub fn tent_color(tab: BrowserTab, x: F64, y: F64) -> TestColor {
  scale = tent_scale(tab)
  tab.color_at(css("#tent"), x * scale, y * scale)
}

pub fn is_dark(color: TestColor) -> Bool { color.r < 60 and color.g < 40 and color.b < 70 }
pub fn is_red(color: TestColor) -> Bool { color.r > 220 and color.g < 160 }
pub fn is_blue(color: TestColor) -> Bool { color.r < 70 and color.b > 210 }
pub fn is_lit(color: TestColor) -> Bool { color.r > 220 and color.g > 180 }

// A level's name may go on to give the size of its block.
pub fn level_button(level: Level) -> Text { css("[aria-label=Level] button", showing: level.title) }

pub fn go_to_level(tab: BrowserTab, level: Level) { tab.click(level_button(level)) }

// A hook's text and its name may go on to give its forecast.
pub fn hook_button(number: Int) -> Text { css(".hook[aria-label^='Hook {number},']") }

pub fn hang(tab: BrowserTab, number: Int) { tab.click(hook_button(number)) }

// Such as "hook 3, 64 cubes" or "down, 27 cubes".
pub fn whereabouts(tab: BrowserTab) -> Text {
  hook = text_of(tab, ".hook[aria-pressed=true]")
  expect text_of(tab, ".album [aria-pressed=true] .tag") == hook
  expect tab.is_visible(css(".invitation")) == hook.is_empty()
  "{if hook.is_empty() { "down" } else { "hook {hook}" }}, {text_of(tab, "#cubes")}"
}

// Sees that hanging the lantern is the one step that's left to undo.
pub fn undo_the_only_hook(tab: BrowserTab) {
  expect tab.count(css(".hook[aria-pressed=true]")) == 1
  tab.click("Undo")
  expect tab.count(css(".hook[aria-pressed=true]")) == 0 and tab.is_disabled("Undo")
}

// The square in the layers' plans for a cube, which is given as layer-row-column, or a `part` of
// it.
pub fn square(cube: Str, part: Str = "") -> Text {
  [layer, row, column] = cube.split('-').list() else panic("not a cube")
  css("[aria-label^='Layer {layer}, row {row}, column {column}'] {part}")
}

// The squares that match a selector, each as layer-row-column from what a screen reader calls it.
pub fn squares(tab: BrowserTab, selector: Str) -> Text {
  var found = List<Text>()
  for layer in 1..=5 {
    in_layer = ".layers > :nth-child({layer}) button"
    for nth in 1..=tab.count(css("{in_layer}{selector}")) {
      name = tab.name_of(css("{in_layer}:nth-child({nth} of {selector})"))
      found.push(name.bytes.filter(byte => byte.is_digit()).map(digit => "{Char(digit)}").join("-"))
    }
  }

  found.join(" ")
}

// Carves the solid block down to the stack in the first Cub tent.
pub fn carve_first_stack(tab: BrowserTab) {
  stack = known_stack(:cub, 1)
  for cell in all_cells(3) {
    if not stack.has(cell) { tab.click(square(name_of(cell))) }
  }
}

// The picture has the block's shadow centered on (320, 276), at 1.5 units to each of the wall's.
fn on_wall(spot: Point, hook: Hook) -> Point {
  middle_of_block_shadow(hook) + Point { x: spot.x - 320.0, y: 276.0 - spot.y } / 1.5
}

fn in_picture(point: Point, hook: Hook) -> Point {
  offset = (point - middle_of_block_shadow(hook)) * 1.5
  Point { x: 320.0 + offset.x, y: 276.0 - offset.y }
}

pub fn cells_at(spot: Point, hook: Hook, level: Level) -> List<Cell> {
  cells_on_ray(hook, level.side, on_wall(spot, hook))
}

// Drags over the red until none is left. `carved` gains the cubes that must have gone by then.
pub fn rub_wall_clean(tab: BrowserTab, hook: Hook, level: Level, edit carved: Set<Cell>) {
  stack = known_stack(level, 1)
  point_in(tab, "#tent", 640.0, 100.0, 300.0)
  tab.pointer_down()

  // The patches only say where to look, since some slivers would slip through any grid.
  for patch in patches_from(hook, level.side) {
    spot = in_picture(patch.outline.middle(), hook)
    cells = cells_at(spot, hook, level)
    if cells.any(cell => stack.has(cell)) or cells.all(cell => carved.has(cell)) { continue }
    point_in(tab, "#tent", 640.0, spot.x, spot.y)
    for cell in cells { carved.add(cell) }
  }

  tab.pointer_up()
}

// Where hook 2 throws a point of the tent, worked out by similar triangles. The lantern is at
// (40, 0, 96), the wall is 240 from it, and the block's shadow is centered on x = -96.8.
pub fn thrown_by_hook_two(x: F64, y: F64, z: F64) -> Point {
  enlargement = 240.0 / (96.0 - z)
  Point {
    x: 320.0 + 1.5 * (40.0 + (x - 40.0) * enlargement + 96.8),
    y: 276.0 - 1.5 * y * enlargement,
  }
}

pub fn behind(cube: Str) -> Point {
  cell = cell_named(cube)
  thrown_by_hook_two(F64(cell.x - 1) * 20.0, F64(cell.y - 1) * 20.0, F64(cell.z - 1) * 20.0)
}

pub fn color_behind(tab: BrowserTab, cube: Str) -> TestColor {
  tent_color(tab, behind(cube).x, behind(cube).y)
}

pub fn point_behind(tab: BrowserTab, cube: Str) {
  point_in(tab, "#tent", 640.0, behind(cube).x, behind(cube).y)
}
