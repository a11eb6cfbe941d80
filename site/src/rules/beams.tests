import random
import ./rays { cells_on_ray }

test "every beam passes through just the cubes that it lists" {
  side: Side = each(3, 4, 5)
  hook = Hook.all[each(0..8)]
  for beam in beams_from(hook, side) {
    expect beam.cells == cells_on_ray(hook, side, beam.outline(hook).middle())
  }
}

test "a cube's beams add up to its whole shadow, with no gap or overlap" {
  side: Side = each(3, 4, 5)
  hook = Hook.all[each(0..8)]
  beams = beams_from(hook, side)
  for cell in all_cells(side) {
    total = beams.filter(beam => beam.cells.has(cell)).sum(beam => beam.outline(hook).area())
    expect total.is_near(shadow_of_cube(cell, side, hook).area(), 0.000001)
  }
}

test "a cube's shadow is where the rays that it stops would land" {
  hook = Hook.all[each(0..8)]
  shadows = all_cells(4).map(cell => (cell, shadow_of_cube(cell, 4, hook)))
  var rng = random.new(7)
  for _ in 0..300 {
    point = Point { x: rng.float() * 400.0 - 200.0, y: rng.float() * 400.0 - 200.0 }
    shading = shadows.filter(((_, shadow)) => shadow.contains(point)).map(((cell, _)) => cell)
    expect shading == cells_on_ray(hook, 4, point)
  }
}

test "a cube near the lantern throws a larger shadow than one far from it" {
  near = shadow_of_cube(Cell { x: 2, y: 1, z: 2 }, 3, :two)
  far = shadow_of_cube(Cell { x: 2, y: 1, z: 0 }, 3, :two)

  // The near cube's front face is 66 from the lantern, and the wall is 240.
  expect near.corners.any(corner => corner.y.is_near(10.0 * 240.0 / 66.0, 0.000001))
  expect near.area() > 2.0 * far.area()
}
