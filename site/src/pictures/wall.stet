// Paints a shadow on the wall, or on a small card that stands for it.
import browser
import ../rules/beams { shadow_of_cube }
import ../rules/game { Game }
import ../rules/hooks { Hook }
import ../rules/plane { Outline, Point }
import ../rules/shape
import ./drawing { Pen, fill, fill_fade, oval, stroke, trace }

const shadow_color = "#33203f"
const spill_color = "#e4553f"
const gap_color = "#3f7fe0"
const ring_radius = 17.0

// Where the wall is in a picture. The scale is the same for all hooks, so that sizes compare.
pub data Frame { origin: Point, scale: F64 }

// A frame that puts the middle of the whole block's shadow at `center`.
pub fn frame_for(hook: Hook, center: Point, scale: F64) -> Frame {
  corners = shape.all_cells(3).flat_map(cell => shadow_of_cube(cell, 3, hook).corners)
  x = midrange(corners.map(corner => corner.x))
  y = midrange(corners.map(corner => corner.y))
  Frame { origin: center - Point { x, y: -y } * scale, scale }
}

fn midrange(numbers: [F64]) -> F64 {
  sorted = numbers.sorted()
  (sorted[0] + sorted[sorted.size - 1]) / 2.0
}

pub fn Frame.place(self, on_wall: Point) -> Point {
  @origin + Point { x: on_wall.x, y: -on_wall.y } * @scale
}

pub fn Frame.place_outline(self, outline: Outline) -> Outline {
  Outline { corners: outline.corners.map(corner => @place(corner)) }
}

pub fn Frame.point_on_wall(self, in_picture: Point) -> Point {
  offset = (in_picture - @origin) / @scale
  Point { x: offset.x, y: -offset.y }
}

// The secret's shadow and the model's, one over the other and ready to paint.
pub data Shadow { dark: List<Outline> = [], spills: List<Outline> = [], gaps: List<Outline> = [] }

pub fn shadow_from(hook: Hook, game: Game, frame: Frame) -> Shadow {
  var shadow = Shadow {}
  patches = game.patches(hook)
  for index, shade in game.shades(hook) {
    if shade == :lit { continue }
    outline = frame.place_outline(patches[index].outline)
    if shade == :spill { shadow.spills.push(outline) } else { shadow.dark.push(outline) }
    if shade == :gap { shadow.gaps.push(outline) }
  }

  shadow
}

pub fn Shadow.draw(self, pen: Pen) {
  draw_plain(pen, @dark, shadow_color)
  draw_striped(pen, @spills)
  draw_plain(pen, @gaps, gap_color)
}

// The stroke keeps a sliver that's thinner than a pixel in sight.
fn draw_plain(pen: Pen, outlines: [Outline], color: Str) {
  trace(pen, outlines)
  fill(pen, color)
  stroke(pen, color, 1.0)
}

// Stripes tell a spill from a gap for those who can't go by color.
fn draw_striped(pen: Pen, outlines: [Outline]) {
  draw_plain(pen, outlines, spill_color)
  colors = List.filled_by(240, i => if i % 3 == 0 { spill_color } else { "#f79c80" })
  fill_fade(pen, Point { x: 100.0, y: 60.0 }, Point { x: 540.0, y: 500.0 }, colors)
}

// The last slivers of a mistake are easy to miss, so they get rings round them.
pub fn Shadow.draw_rings(self, pen: Pen) {
  for (outlines, color) in [(@spills[..], spill_color), (@gaps[..], gap_color)] {
    for center in specks(outlines) {
      oval(pen, center, ring_radius, ring_radius)
      stroke(pen, "#fff", 5.0)
      stroke(pen, color, 2.5)
    }
  }
}

fn specks(outlines: [Outline]) -> List<Point> {
  if outlines.sum(outline => outline.area()) > 500.0 { return [] }
  var centers = List<Point>()
  for middle in outlines.map(outline => outline.middle()) {
    if centers.all(center => (center - middle).length() > 2.0 * ring_radius) {
      centers.push(middle)
    }
  }

  centers
}
