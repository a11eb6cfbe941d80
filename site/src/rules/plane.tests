type Step = Int where -8 <= it <= 8

fn point(at: (Step, Step)) -> Point { Point { x: F64(at.0), y: F64(at.1) } }

// How far a point is from the box with corners at (-2, -1) and (2, 1).
fn distance_to_box(from: Point) -> F64 {
  max(from.x.abs() - 2.0, 0.0).hypot(max(from.y.abs() - 1.0, 0.0))
}

test "a segment is as near an outline as its nearest point" (
  start: (Step, Step),
  end: (Step, Step),
) {
  box = Outline { corners: [point((-2, -1)), point((2, -1)), point((2, 1)), point((-2, 1))] }
  from = point(start)
  to = each(from, point(end))
  distances = List.filled_by(1001, i => distance_to_box(from + (to - from) * (F64(i) / 1000.0)))
  nearest = distances.sorted()[0]

  // The points that were tried are less than 0.025 apart.
  expect box.is_near(Segment { from, to }, nearest + 0.000001)
  expect nearest < 0.025 or not box.is_near(Segment { from, to }, nearest - 0.025)
}
