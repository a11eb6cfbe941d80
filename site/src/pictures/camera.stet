// Looks at the block from any side, and works out which faces of its cubes show, and where.
import math { tau }
import ../rules/hooks { Hook, block_width, hook_distance }
import ../rules/plane { Outline, Point }
import ../rules/shape { Cell, Side }

const arms_length = 260.0

pub data Spot { x: F64 = 0.0, y: F64 = 0.0, z: F64 = 0.0 }
pub Spot is vector

fn Spot.dot(self, other: Spot) -> F64 { @x * other.x + @y * other.y + @z * other.z }

// Where the eye is. At a yaw of 0 it's due south of the block, and a positive pitch looks down.
pub data Orbit { yaw: F64 = 0.0, pitch: F64 = 0.45, distance: F64 = arms_length }
pub Orbit is vector

// The view from the lantern, in which the cubes that share a beam line up.
pub fn orbit_at(hook: Hook) -> Orbit {
  reach = F64(hook.right).hypot(F64(hook_distance))
  Orbit {
    yaw: F64(hook.wall.turns) * tau / 4.0 + F64(hook.right).atan2(F64(hook_distance)),
    pitch: F64(hook.up).atan2(reach),
    distance: reach.hypot(F64(hook.up)),
  }
}

// The lantern's view is very close, so a drag also steps back from it.
pub fn Orbit.dragged(self, dx: F64, dy: F64) -> Orbit {
  Orbit {
    yaw: @yaw - dx * 0.011,
    pitch: (@pitch + dy * 0.011).clamp(-1.2, 1.45),
    distance: min(@distance + dx.hypot(dy), arms_length),
  }
}

// The turn from one angle to another, the short way round.
pub fn shortest_turn(from: F64, to: F64) -> F64 {
  (to - from + tau / 2.0).floor_mod(tau) - tau / 2.0
}

// The whole block fits within `radius` of `center` on the screen, from every side.
pub data Camera { orbit: Orbit, center: Point, radius: F64 }

// A direction as the camera sees it, with x to the right, y up and z toward the eye.
fn Camera.turned(self, spot: Spot) -> Spot {
  Orbit { yaw, pitch, .. } = @orbit
  nearness = spot.x * yaw.sin() + spot.z * yaw.cos()
  Spot {
    x: spot.x * yaw.cos() - spot.z * yaw.sin(),
    y: spot.y * pitch.cos() - nearness * pitch.sin(),
    z: spot.y * pitch.sin() + nearness * pitch.cos(),
  }
}

fn Camera.toward_eye(self, spot: Spot) -> Spot { Spot { z: @orbit.distance } - @turned(spot) }

pub fn Camera.project(self, spot: Spot) -> Point {
  reach = F64(block_width) * 3.0.sqrt() / 2.0
  focal_length = @radius * (@orbit.distance * @orbit.distance - reach * reach).sqrt() / reach
  seen = @turned(spot)
  @center + Point { x: seen.x, y: -seen.y } * (focal_length / (@orbit.distance - seen.z))
}

pub table Facing | x: Int | y: Int | z: Int {
  east           | 1      | 0      | 0
  west           | -1     | 0      | 0
  up             | 0      | 1      | 0
  down           | 0      | -1     | 0
  south          | 0      | 0      | 1
  north          | 0      | 0      | -1
}

fn Facing.normal(self) -> Spot { Spot { x: F64(@x), y: F64(@y), z: F64(@z) } }

// A cube that's coming or going has a size below 1.
pub data Cube { cell: Cell, size: F64 = 1.0 }

// `light` runs from 0, for a face that's turned from the light, to 1.
pub data Face { cell: Cell, facing: Facing, outline: Outline, light: F64 }

// The faces that are turned toward the eye, in the order to paint them.
pub fn Camera.faces(self, cubes: [Cube], side: Side) -> List<Face> {
  far_first = cubes.sorted_by(cube => {
    gap = @toward_eye(center_of(cube.cell, side))
    -gap.dot(gap)
  })

  whole = shape.Shape.of(cubes.filter(cube => cube.size == 1.0).map(cube => cube.cell))

  var faces = List<Face>()
  for cube in far_first {
    for facing in Facing.all {
      is_covered = beside(cube.cell, facing, side) is some(next) and whole.has(next)
      if not is_covered and @shows(cube, facing, side) { faces.push(@face(cube, facing, side)) }
    }
  }

  faces
}

// The squares of the board that the block stands on. Each is the underside of a bottom cell.
pub fn Camera.board(self, side: Side) -> List<Face> {
  bottom = shape.all_cells(side).filter(cell => cell.y == 0)
  bottom.map(cell => @face(Cube { cell }, :down, side))
}

pub fn beside(cell: Cell, facing: Facing, side: Side) -> Cell? {
  shape.cell_at(cell.x + facing.x, cell.y + facing.y, cell.z + facing.z, side)
}

fn Camera.shows(self, cube: Cube, facing: Facing, side: Side) -> Bool {
  middle = center_of(cube.cell, side) + facing.normal() * half_width(cube, side)
  @toward_eye(middle).dot(@turned(facing.normal())) > 0.0
}

fn Camera.face(self, cube: Cube, facing: Facing, side: Side) -> Face {
  out = facing.normal()
  across = Spot { x: out.y, y: out.z, z: out.x }
  along = Spot { x: out.z, y: out.x, z: out.y }
  center = center_of(cube.cell, side)
  corners = [across + along, across - along, -across - along, along - across].map(
    corner => @project(center + (out + corner) * half_width(cube, side))
  )

  // The light comes from over the player's left shoulder.
  light = (@turned(out).dot(Spot { x: -0.42, y: 0.76, z: 0.5 }) + 1.0) / 2.0
  Face { cell: cube.cell, facing, outline: Outline { corners }, light }
}

fn half_width(cube: Cube, side: Side) -> F64 { F64(block_width / side) / 2.0 * cube.size }

fn center_of(cell: Cell, side: Side) -> Spot {
  steps = Spot { x: F64(cell.x), y: F64(cell.y), z: F64(cell.z) } - F64(side - 1) / 2.0
  steps * F64(block_width / side)
}
