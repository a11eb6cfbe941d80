import math { tau }
import ../rules/hooks { Hook }

const middle = Point { x: width / 2.0, y: height / 2.0 }

test "the pointer finds the nearest cube, from any side" {
  (yaw, pitch, nearest) = each(
    (0.0, 0.0, Cell { x: 1, y: 1, z: 2 }),
    (tau / 4.0, 0.0, Cell { x: 2, y: 1, z: 1 }),
    (tau / 2.0, 0.0, Cell { x: 1, y: 1, z: 0 }),
    (0.0, 1.45, Cell { x: 1, y: 2, z: 1 }),
  )
  target = target_at(middle, Shape.solid(3), 3, Orbit { yaw, pitch })
  expect target == Target { cube: nearest, space: none }
}

test "east is to the right and up is up" {
  target = target_at(middle + Point { x: 70.0, y: -70.0 }, Shape.solid(3), 3, Orbit { pitch: 0.0 })
  expect target.cube == Cell { x: 2, y: 2, z: 2 }
}

test "a new cube sticks to the face that's pointed at, or to the board" {
  lone = Shape.of([Cell { x: 1, y: 1, z: 1 }])
  expect target_at(middle, lone, 3, Orbit { pitch: 0.0 }).space == Cell { x: 1, y: 1, z: 2 }
  from_above = Orbit { pitch: 1.45 }
  expect target_at(middle, Shape.empty(), 3, from_above).space == Cell { x: 1, y: 0, z: 1 }
  expect target_at(Point {}, lone, 3, from_above) == Target { cube: none, space: none }
}

test "from the lantern's view, the pointer finds the cube that the light strikes first" {
  // Hook 4 is high on the east side, and hook 7 is low on the west side, toward the north.
  (hook, first) =
    each((Hook.four, Cell { x: 2, y: 2, z: 0 }), (Hook.seven, Cell { x: 0, y: 0, z: 0 }))
  expect target_at(middle, Shape.solid(3), 3, camera.orbit_at(hook)).cube == first
}

test "a carved cube shrinks away as a new one swells" {
  (old_cell, new_cell) = (Cell { x: 0, y: 0, z: 0 }, Cell { x: 1, y: 0, z: 0 })
  (start, model) = ([Cube { cell: old_cell }], Shape.of([new_cell]))
  expect cubes_on_the_way(start, model, 0.25).map(cube => cube.size) == [0.75, 0.25]
  expect cubes_on_the_way(start, model, 1.0) == [Cube { cell: new_cell }]
}
