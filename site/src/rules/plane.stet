// Points and convex outlines on a flat surface, such as a wall or the screen.

pub data Point { x: F64 = 0.0, y: F64 = 0.0 }
pub Point is vector

pub fn Point.length(self) -> F64 { @x.hypot(@y) }

fn cross(a: Point, b: Point) -> F64 { a.x * b.y - a.y * b.x }

// The corners are in order round the outline, either way about.
pub data Outline { corners: List<Point> }

fn Outline.edges(self) -> List<(Point, Point)> {
  List.filled_by(@corners.size, i => (@corners[i], @corners[(i + 1) % @corners.size]))
}

pub fn Outline.area(self) -> F64 { @edges().sum(((from, to)) => cross(from, to)).abs() / 2.0 }

pub fn Outline.middle(self) -> Point {
  var total = Point {}
  for corner in @corners { total += corner }

  total / F64(@corners.size)
}

pub fn Outline.contains(self, point: Point) -> Bool {
  turns = @edges().map(((from, to)) => cross(to - from, point - from))
  turns.all(turn => turn >= 0.0) or turns.all(turn => turn <= 0.0)
}

pub fn Outline.is_near(self, point: Point, reach: F64) -> Bool {
  @contains(point) or @edges().any(((from, to)) => distance_to_edge(point, from, to) <= reach)
}

fn distance_to_edge(point: Point, from: Point, to: Point) -> F64 {
  (edge, offset) = (to - from, point - from)
  share = (offset.x * edge.x + offset.y * edge.y) / (edge.x * edge.x + edge.y * edge.y)
  (offset - edge * share.clamp(0.0, 1.0)).length()
}
