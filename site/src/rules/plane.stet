// Points and convex outlines on a flat surface, such as a wall or the screen.

pub data Point { x: F64 = 0.0, y: F64 = 0.0 }
pub Point is vector

pub fn Point.length(self) -> F64 { @x.hypot(@y) }

fn cross(a: Point, b: Point) -> F64 { a.x * b.y - a.y * b.x }

// A straight line between two points, which may be the same one.
pub data Segment { from: Point, to: Point }

// Its sign says which side of the segment the point is on.
fn Segment.side_of(self, point: Point) -> F64 { cross(@to - @from, point - @from) }

fn Segment.separates(self, other: Segment) -> Bool {
  @side_of(other.from) * @side_of(other.to) < 0.0
}

fn Segment.distance_to(self, point: Point) -> F64 {
  (span, offset) = (@to - @from, point - @from)
  if @from == @to { return offset.length() }
  share = (offset.x * span.x + offset.y * span.y) / (span.x * span.x + span.y * span.y)
  (offset - span * share.clamp(0.0, 1.0)).length()
}

// Two segments that don't cross are closest at an end of one of them.
fn Segment.is_near(self, other: Segment, reach: F64) -> Bool {
  (@separates(other) and other.separates(self))
    or min(@distance_to(other.from), @distance_to(other.to)) <= reach
    or min(other.distance_to(@from), other.distance_to(@to)) <= reach
}

// The corners are in order round the outline, either way about.
pub data Outline { corners: List<Point> }

fn Outline.edges(self) -> List<Segment> {
  List.filled_by(@corners.size, i => Segment {
    from: @corners[i],
    to: @corners[(i + 1) % @corners.size],
  })
}

pub fn Outline.area(self) -> F64 { @edges().sum(edge => cross(edge.from, edge.to)).abs() / 2.0 }

pub fn Outline.middle(self) -> Point {
  var total = Point {}
  for corner in @corners { total += corner }

  total / F64(@corners.size)
}

pub fn Outline.contains(self, point: Point) -> Bool {
  turns = @edges().map(edge => edge.side_of(point))
  turns.all(turn => turn >= 0.0) or turns.all(turn => turn <= 0.0)
}

pub fn Outline.is_near(self, segment: Segment, reach: F64) -> Bool {
  @contains(segment.to) or @edges().any(edge => edge.is_near(segment, reach))
}
