// A plain ray caster for the tests, which shares no geometry with the beams.
import ./hooks { Hook }
import ./plane { Point }
import ./shape { Cell, Side, all_cells }

// Where the hooks are, written out in the tent's own directions.
const lanterns = [
  (-40.0, 48.0, 96.0),
  (40.0, 0.0, 96.0),
  (96.0, -36.0, 40.0),
  (96.0, 48.0, -40.0),
  (40.0, 0.0, -96.0),
  (-40.0, 48.0, -96.0),
  (-96.0, -36.0, -40.0),
  (-96.0, 0.0, 40.0),
]

// The cells between the lantern and a point on its wall.
pub fn cells_on_ray(hook: Hook, side: Side, point: Point) -> List<Cell> {
  from = lanterns[Int(hook)]
  to = match hook.wall {
    :north => (point.x, point.y, -144.0)
    :west => (-144.0, point.y, -point.x)
    :south => (-point.x, point.y, 144.0)
    :east => (144.0, point.y, point.x)
  }

  width = 60.0 / F64(side)
  all_cells(side).filter(cell => {
    var enters = 0.0, leaves = 1.0
    for (start, end, step) in [
      (from.0, to.0, cell.x),
      (from.1, to.1, cell.y),
      (from.2, to.2, cell.z),
    ] {
      low = (F64(step) * width - 30.0 - start) / (end - start)
      high = (F64(step + 1) * width - 30.0 - start) / (end - start)
      enters = max(enters, min(low, high))
      leaves = min(leaves, max(low, high))
    }

    enters < leaves
  })
}

// The middle of the box round the whole block's shadow, by similar triangles.
pub fn middle_of_block_shadow(hook: Hook) -> Point {
  (x, up, z) = lanterns[Int(hook)]
  right = match hook.wall {
    :north => x
    :west => -z
    :south => -x
    :east => z
  }

  Point { x: middle_of_span(right), y: middle_of_span(up) }
}

// The block's near face is 66 from the lantern, its far face is 126, and the wall is 240.
fn middle_of_span(lantern: F64) -> F64 {
  ends = [66.0, 126.0].flat_map(
    gap => [-30.0, 30.0].map(edge => lantern + (edge - lantern) * 240.0 / gap)
  )
  (ends.sorted()[0] + ends.sorted()[3]) / 2.0
}
