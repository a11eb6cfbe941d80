// The picture of the player's model, and what lies under the pointer in it.
import browser
import ../rules/clues { Clues }
import ../rules/plane { Point }
import ../rules/shape { Cell, Shape, Side, all_cells, max_side }
import ./camera { Camera, Cube, Orbit, beside }
import ./cubes { draw_board, draw_cubes, outline_cells }
import ./drawing { Pen, fill, wipe }

pub const width = 520.0
pub const height = 340.0

// `real` is the hidden stack, which stands beside the model once the game is over.
pub data Bench {
  side: Side,
  orbit: Orbit,
  cubes: List<Cube>,
  clues: Clues?,
  picked_out: List<Cell>,
  is_dimmed: Bool,
  real: Shape?,
}

fn camera_for(orbit: Orbit) -> Camera {
  Camera { orbit, center: Point { x: width / 2.0, y: height / 2.0 }, radius: 166.0 }
}

pub fn Bench.draw(self, pen: Pen) {
  wipe(pen)
  if @real is some(real) {
    model = Shape.of(@cubes.map(cube => cube.cell))
    @draw_one_of_pair(pen, 0.25, model, real)
    @draw_one_of_pair(pen, 0.75, real, model)
  } else {
    camera = camera_for(@orbit)
    draw_board(pen, camera, @side)
    draw_cubes(pen, camera, @cubes, @side, clues: @clues)
    if @is_dimmed {
      // The cubes are painted again on top, or they'd seem to have the marks of those in front.
      dim(pen)
      draw_cubes(pen, camera, @cubes.filter(it => @picked_out.has(it.cell)), @side, clues: @clues)
    }

    outline_cells(pen, camera, @picked_out, @side)
  }
}

// Darkens what has been painted so far, and leaves the rest of the canvas clear.
fn dim(pen: Pen) {
  pen.save()
  pen.global_composite_operation = :source_atop
  pen.begin_path()
  pen.rect(0, 0, width, height)
  fill(pen, "rgb(22 27 58 / 0.62)")
  pen.restore()
}

// `across` is a share of the picture's width. The cubes that the other stack lacks are outlined.
fn Bench.draw_one_of_pair(self, pen: Pen, across: F64, stack: Shape, other: Shape) {
  center = Point { x: width * across, y: height / 2.0 }
  camera = Camera { orbit: @orbit, center, radius: 140.0 }
  draw_board(pen, camera, @side)
  draw_cubes(pen, camera, stack.cubes().map(cell => Cube { cell }), @side)
  outline_cells(pen, camera, stack.cubes().filter(cell => not other.has(cell)), @side)
}

// The cubes at some share of the way from these sizes to the model's.
pub fn cubes_on_the_way(start: [Cube], model: Shape, share: F64) -> List<Cube> {
  sizes = Map.of(start, cube => (cube.cell, cube.size))
  all_cells(max_side)
    .map(cell => {
      goal = if model.has(cell) { 1.0 } else { 0.0 }
      Cube { cell, size: goal + ((sizes.get(cell) else 0.0) - goal) * (1.0 - share) }
    })
    .filter(cube => cube.size > 0.0)
}

// The cube that shows at a point, and the empty cell in which a new cube would stick to it.
pub data Target { cube: Cell?, space: Cell? }

pub fn target_at(point: Point, model: Shape, side: Side, orbit: Orbit) -> Target {
  camera = camera_for(orbit)
  faces = camera.faces(model.cubes().map(cell => Cube { cell }), side)
  if faces.last_where(face => face.outline.contains(point)) is some(face) {
    return Target { cube: face.cell, space: beside(face.cell, face.facing, side) }
  }

  board = camera.board(side)
  Target { cube: none, space: board.first_where(square => square.outline.contains(point))?.cell }
}
