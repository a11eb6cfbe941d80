// Small conveniences for drawing on a canvas.
import browser
import ../rules/plane { Outline, Point }

pub type Pen = CanvasRenderingContext2D

// A canvas has this many pixels for each unit of its picture, to stay sharp on a dense screen.
pub const density = 2.0

pub fn wipe(pen: Pen) {
  pen.reset_transform()
  pen.clear_rect(0, 0, pen.canvas.width, pen.canvas.height)
  pen.scale(density, density)
  pen.line_join = :round
  pen.line_cap = :round
}

// Makes these outlines the pen's path. They're one path, so no seams show where they meet.
pub fn trace(pen: Pen, outlines: [Outline]) {
  pen.begin_path()
  for outline in outlines {
    first = outline.corners[0]
    pen.move_to(first.x, first.y)
    for corner in outline.corners[1..] { pen.line_to(corner.x, corner.y) }
    pen.line_to(first.x, first.y)
  }
}

pub fn fill(pen: Pen, color: Str) {
  pen.fill_style = color
  pen.fill()
}

pub fn stroke(pen: Pen, color: Str, width: F64) {
  pen.stroke_style = color
  pen.line_width = width
  pen.stroke()
}
