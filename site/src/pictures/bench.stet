// The picture of the player's model, and what lies under the pointer in it.
import browser
import ../rules/plane { Point }
import ../rules/shape { Cell, Shape, Side }
import ./camera { Camera, Cube, Orbit, beside }
import ./cubes { draw_board, draw_cubes, mark_cells }
import ./drawing { Pen, wipe }

pub const width = 520.0
pub const height = 340.0

pub data Bench { side: Side, orbit: Orbit, cubes: List<Cube>, marked: List<Cell> }

fn camera_for(orbit: Orbit) -> Camera {
  Camera { orbit, center: Point { x: width / 2.0, y: height / 2.0 }, radius: 166.0 }
}

pub fn Bench.draw(self, pen: Pen) {
  wipe(pen)
  camera = camera_for(@orbit)
  draw_board(pen, camera, @side)
  draw_cubes(pen, camera, @cubes, @side)
  mark_cells(pen, camera, @marked, @side)
}

// The cube that shows at a point, and the empty cell in which a new cube would stick to it.
pub data Target { cube: Cell?, space: Cell? }

pub fn target_at(point: Point, model: Shape, side: Side, orbit: Orbit) -> Target {
  camera = camera_for(orbit)
  faces = camera.faces(model.cubes().map(cell => Cube { cell }), side)
  if faces.last_where(face => face.outline.contains(point)) is some(face) {
    return Target { cube: face.cell, space: beside(face.cell, face.facing, side) }
  }

  board = camera.board(side)
  Target { cube: none, space: board.first_where(square => square.outline.contains(point))?.cell }
}
