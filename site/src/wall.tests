// Holds the wall against the ray caster, from every hook and at every level.
import math { tau }
import random
import test_tabs { BrowserTab, TestColor, css }
import ./helpers {
  cells_at, go_to_level, hang, is_blue, is_dark, is_lit, is_red, open_game, point_in,
  press_and_release, rub_wall_clean, square, tent_color, text_of,
}
import ./rules/game { Game }
import ./rules/hooks { Hook }
import ./rules/known_tents { known_stack, name_of }
import ./rules/levels { Level }
import ./rules/plane { Point }
import ./rules/shape { Cell, Shape, all_cells }

with test_tabs

// Spots all over the wall, down to the tops of the poles.
fn grid(step: Int) -> List<Point> {
  var spots = List<Point>()
  for x in 0..360 / step {
    for y in 0..330 / step {
      spots.push(Point { x: F64(x * step) + 140.37, y: F64(y * step) + 92.61 })
    }
  }

  spots
}

// A spot, and twelve on a circle round it.
fn around(spot: Point, radius: F64) -> List<Point> {
  angles = List.filled_by(12, hour => F64(hour) * tau / 12.0)
  [spot] + angles.map(angle => spot + Point { x: angle.cos(), y: angle.sin() } * radius)
}

type Paint = lit | dark | red | blue

fn paint_of(color: TestColor) -> Paint? {
  if is_dark(color) { return :dark }
  if is_blue(color) { return :blue }
  if is_red(color) { return :red }

  // The cloth fades to amber, far from the lantern.
  is_amber = color.r > 220 and color.g >= 160 and color.b < 115
  if is_lit(color) or is_amber { :lit } else { none }
}

fn paint_for(cells: [Cell], model: Shape, stack: Shape) -> Paint {
  match (cells.any(cell => model.has(cell)), cells.any(cell => stack.has(cell))) {
    (false, false) => :lit
    (true, true) => :dark
    (true, false) => :red
    (false, true) => :blue
  }
}

// A misplaced shadow shows near its edges, but a pixel right on one is a blend.
fn spots_near_edges(hook: Hook, level: Level, model: Shape, stack: Shape) -> List<Point> {
  grid(12).filter(spot => {
    is_plain(around(spot, 2.5), hook, level, model, stack)
      and not is_plain(around(spot, 7.0), hook, level, model, stack)
  })
}

fn is_plain(spots: [Point], hook: Hook, level: Level, model: Shape, stack: Shape) -> Bool {
  paints = spots.map(spot => paint_for(cells_at(spot, hook, level), model, stack))
  paints.all(paint => paint == paints[0])
}

test "the wall is lit, dark, red and blue where the rays say" {
  set_time_limit(120s)
  level = Level.all[each(0..3)]

  // Another tent's stack both spills over this one's shadows and leaves gaps in them.
  (model, stack) = (known_stack(level, 2), known_stack(level, 1))
  var game = Game(level, 1)
  game.rework(model)
  tab = open_game(saved: game)
  var rng = random.new(1)
  for hook in Hook.all {
    hang(tab, hook.number())
    spots = spots_near_edges(hook, level, model, stack)
    for paint in Paint.all {
      alike = spots.filter(spot => paint_for(cells_at(spot, hook, level), model, stack) == paint)
      expect not alike.is_empty()
      for spot in rng.sample(alike, min(alike.size, 8)) {
        expect (hook, spot, paint_of(tent_color(tab, spot.x, spot.y))) == (hook, spot, some(paint))
      }
    }
  }
}

fn carved_cells(tab: BrowserTab, level: Level) -> List<Cell> {
  all_cells(level.side)
    .filter(cell => tab.attribute(square(name_of(cell)), "aria-pressed") == "false")
}

test "a tap on the red carves the cubes in that light's way, and only spare cubes near it" {
  set_time_limit(120s)
  level = Level.all[each(0..3)]
  (block, stack) = (Shape.solid(level.side), known_stack(level, 1))
  tab = open_game(saved: Game(level, 1))
  for hook in Hook.all {
    hang(tab, hook.number())
    reds = grid(24).filter(spot => paint_for(cells_at(spot, hook, level), block, stack) == :red)
    spot = reds.max_by(it => cells_at(it, hook, level).size) else panic("the block spills")
    point_in(tab, "#tent", 640.0, spot.x, spot.y)
    press_and_release(tab)
    carved = carved_cells(tab, level)
    expect cells_at(spot, hook, level).all(cell => carved.has(cell))

    // A mouse reaches 7.5 units of the picture.
    nearby = around(spot, 10.0).flat_map(near => cells_at(near, hook, level))
    expect carved.all(cell => nearby.has(cell) and not stack.has(cell))
    tab.click("Undo")
  }
}

// The cells that light gets through, at each of these spots.
fn cells_lit_at(spots: [Point], hook: Hook, level: Level) -> List<Cell> {
  stack = known_stack(level, 1)
  spots
    .map(spot => cells_at(spot, hook, level))
    .filter(cells => not cells.any(cell => stack.has(cell)))
    .flat_map(cells => cells)
}

test "a rub carves all along its path and nowhere else, in however few moves it's reported" {
  set_time_limit(120s)
  level = Level.all[each(0..3)]
  tab = open_game(saved: Game(level, 1))
  var rng = random.new(Int(level))
  for hook in Hook.all {
    hang(tab, hook.number())
    corners = rng.sample(grid(12), 2 + Int(hook) % 3)
    var path = List<Point>()
    for i, corner in corners {
      point_in(tab, "#tent", 640.0, corner.x, corner.y)
      if i == 0 {
        tab.pointer_down()
      } else {
        path += List.filled_by(201, n => corner + (corners[i - 1] - corner) * (F64(n) / 200.0))
      }
    }

    tab.pointer_up()
    carved = carved_cells(tab, level)
    expect cells_lit_at(path, hook, level).filter(cell => not carved.has(cell)) == []
    nearby =
      Set.of(path.flat_map(spot => around(spot, 10.0)).flat_map(it => cells_at(it, hook, level)))
    expect carved.all(cell => nearby.has(cell))
    tab.click("Refill the block")
  }
}

test "each level can be won at par from the solid block, by rubbing the wall" {
  set_time_limit(240s)

  // No shadow tells that Ranger's last two spare cubes must go.
  (level, hooks, to_reason_out) = each<(Level, List<Hook>, List<Str>)>(
    (:cub, [:six, :eight], []),
    (:scout, [:one, :three, :four], []),
    (:ranger, [:two, :five, :seven, :eight], ["3-3-3", "3-4-3"]),
  )
  tab = open_game()
  go_to_level(tab, level)
  expect carved_cells(tab, level).is_empty()
  var carved = Set<Cell>()
  for hook in hooks {
    hang(tab, hook.number())
    expect text_of(tab, ".advice").starts_with("Red stripes")
    rub_wall_clean(tab, hook, level, edit carved)
    expect tab.is_visible("Shadow from hook {hook.number()}, matched")
  }

  expect text_of(tab, "#cubes") == "{level.cube_count + to_reason_out.size} cubes"
  for cube in to_reason_out { tab.click(square(cube)) }
  stack = known_stack(level, 1)
  expect carved_cells(tab, level) == all_cells(level.side).filter(cell => not stack.has(cell))
  tab.click("Check my model")
  expect text_of(tab, "h2, #stars") == "{level.title}: 3 stars|Solved in {hooks.size} shadows!"
  expect tab.has_text(css(".ending"), "the very same stack")
  tab.click("Next tent")
  expect text_of(tab, "#number, #stars") == "Tent 2|{level.title}: 3 stars"
  expect carved_cells(tab, level).is_empty()
}
