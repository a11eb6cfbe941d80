// Cuts the lantern's light into beams, so that all the rays in a beam pass through the same cubes.
// Any shape then either stops a whole beam or lets it all through, and shadows can be compared
// exactly, with no pixels or samples.
import ./hooks { Hook, hook_distance, wall_distance }
import ./plane { Outline, Point }
import ./shape { Cell, Side, all_cells }
import ./triple { Triple }

// A convex cone of light. `edges` are the directions of the rays along its edges, in order.
pub data Beam { edges: List<Triple>, cells: List<Cell> = [] }

// This is wide enough to take in the whole block from every hook.
const all_light = Beam {
  edges: [
    Triple { x: -2, y: -2, z: -1 },
    Triple { x: 2, y: -2, z: -1 },
    Triple { x: 2, y: 2, z: -1 },
    Triple { x: -2, y: 2, z: -1 },
  ],
}

// All the beams from a hook that pass through the block. No two overlap.
pub fn beams_from(hook: Hook, side: Side) -> List<Beam> {
  var beams: List<Beam> = [all_light]
  for cell in all_cells(side) {
    bounds = bounds_of(cell, side, hook)
    for i in 0..beams.size {
      if not beams[i].meets(bounds) { continue }
      for bound in bounds {
        if beams[i].cut(bound.times(-1)) is some(outside) { beams.push(outside) }
        beams[i] = beams[i].cut(bound) else panic("a beam that meets a cube has a part inside it")
      }

      beams[i].cells.push(cell)
    }
  }

  beams.filter(beam => not beam.cells.is_empty())
}

// The shadow that one cube throws.
pub fn shadow_of_cube(cell: Cell, side: Side, hook: Hook) -> Outline {
  beam = all_light.within(bounds_of(cell, side, hook)) else panic("the light reaches every cube")
  beam.outline(hook)
}

// Where a beam lands. The origin is the point of the wall behind the block's center, and y is up.
pub fn Beam.outline(self, hook: Hook) -> Outline {
  corners = @edges.map(ray => {
    reach = F64(hook_distance + wall_distance) / F64(-ray.z)
    Point { x: F64(hook.right) + F64(ray.x) * reach, y: F64(hook.up) + F64(ray.y) * reach }
  })

  Outline { corners }
}

// The planes through the lantern that graze a cube, each as a normal that points toward the cube.
// A ray passes through the cube if it's on the inner side of them all.
fn bounds_of(cell: Cell, side: Side, hook: Hook) -> List<Triple> {
  rays = hook.wall.corners_of(cell, side).map(corner => corner.minus(hook.lantern()))
  var bounds = List<Triple>()
  for first in rays {
    for second in rays {
      normal = first.cross(second)
      if rays.all(ray => ray.dot(normal) >= 0) and rays.any(ray => ray.dot(normal) > 0) {
        bounds.push_unique(normal.reduced())
      }
    }
  }

  bounds
}

fn Beam.meets(self, bounds: [Triple]) -> Bool {
  // Most beams are wholly outside one bound, which is quick to see.
  bounds.all(bound => @reaches_past(bound)) and @within(bounds) is not none
}

fn Beam.within(self, bounds: [Triple]) -> Beam? {
  var rest = self
  for bound in bounds { rest = try rest.cut(bound) }

  rest
}

fn Beam.reaches_past(self, normal: Triple) -> Bool { @edges.any(ray => ray.dot(normal) > 0) }

// The part of the beam on the side of a plane that `normal` points to. A part with no width is
// none.
fn Beam.cut(self, normal: Triple) -> Beam? {
  if not @reaches_past(normal) { return none }

  var edges = List<Triple>()
  for i, ray in @edges {
    next = @edges[(i + 1) % @edges.size]
    (here, there) = (ray.dot(normal), next.dot(normal))
    if here >= 0 { edges.push(ray) }

    // Lowest terms keep the numbers small, however often a beam is cut.
    if here * there < 0 {
      edges.push(ray.times(there.abs()).plus(next.times(here.abs())).reduced())
    }
  }

  Beam { edges, cells: copy @cells }
}
