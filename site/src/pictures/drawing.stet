// Small conveniences for drawing on a canvas.
import browser
import math { tau }
import ../rules/plane { Outline, Point }

pub type Pen = CanvasRenderingContext2D

// A canvas has this many pixels for each unit of its picture, to stay sharp on a dense screen.
pub const density = 2.0

pub fn wipe(pen: Pen) {
  pen.reset_transform()
  pen.clear_rect(0, 0, pen.canvas.width, pen.canvas.height)
  pen.scale(density, density)
  pen.line_join = :round
  pen.line_cap = :round
}

// Makes these outlines the pen's path. They're one path, so no seams show where they meet.
pub fn trace(pen: Pen, outlines: [Outline]) {
  pen.begin_path()
  for outline in outlines {
    first = outline.corners[0]
    pen.move_to(first.x, first.y)
    for corner in outline.corners[1..] { pen.line_to(corner.x, corner.y) }
    pen.line_to(first.x, first.y)
  }
}

pub fn fill(pen: Pen, color: Str) {
  pen.fill_style = color
  pen.fill()
}

pub fn stroke(pen: Pen, color: Str, width: F64) {
  pen.stroke_style = color
  pen.line_width = width
  pen.stroke()
}

pub fn polygon(pen: Pen, corners: [(F64, F64)]) {
  trace(pen, [Outline { corners: corners.map(((x, y)) => Point { x, y }) }])
}

pub fn oval(pen: Pen, center: Point, half_width: F64, half_height: F64) {
  pen.begin_path()
  pen.ellipse(center.x, center.y, half_width, half_height, 0, 0, tau)
}

// Fills the path with colors that spread evenly from `center` out to `radius`.
pub fn fill_glow(pen: Pen, center: Point, radius: F64, colors: [Str]) {
  glow = pen.create_radial_gradient(center.x, center.y, 0, center.x, center.y, radius)
  fill_gradient(pen, glow, colors)
}

// Fills the path with colors that run evenly from one point to another.
pub fn fill_fade(pen: Pen, from: Point, to: Point, colors: [Str]) {
  fill_gradient(pen, pen.create_linear_gradient(from.x, from.y, to.x, to.y), colors)
}

fn fill_gradient(pen: Pen, gradient: CanvasGradient, colors: [Str]) {
  for i, color in colors {
    gradient.add_color_stop(F64(i) / F64(colors.size - 1), color)
  }

  pen.fill_style = gradient
  pen.fill()
}
