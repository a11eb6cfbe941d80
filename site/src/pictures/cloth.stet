// The tent itself: its far wall, floor, roof and flaps.
import browser
import math { tau }
import ../rules/plane { Point }
import ./drawing { Pen, fill, fill_fade, fill_glow, oval, polygon, stroke }

pub const width = 640.0
pub const height = 650.0
pub const floor_line = 472.0

const peak = Point { x: 320.0, y: 14.0 }
const eaves = 100.0
const margin = 14.0

const flag_colors = ["#e2573f", "#2fa893", "#f7c04a", "#7f68c9"]

pub fn trace_wall(pen: Pen) {
  right = width - margin
  polygon(pen, [
    (margin, floor_line),
    (margin, eaves),
    (peak.x, peak.y),
    (right, eaves),
    (right, floor_line),
  ])
}

// The seams slide by as the player turns, and the cloth is brightest at `hot_spot`.
pub fn draw_wall(pen: Pen, hot_spot: Point, yaw: F64) {
  trace_wall(pen)
  fill_glow(pen, hot_spot, 680.0, ["#fff6d6", "#ffe6a8", "#fbc877", "#dd9450"])
  pen.save()
  pen.clip()
  pen.begin_path()
  for x in 0..640 by 4 { pen.rect(x, 0, 1, floor_line) }
  for y in 0..472 by 4 { pen.rect(0, y, width, 1) }
  fill(pen, "rgb(140 80 20 / 0.04)")

  pen.begin_path()
  for panel in -1..4 {
    x = F64(panel) * 160.0 + (yaw / tau * 2560.0).floor_mod(160.0) + 80.0
    for y in 0..472 by 9 {
      pen.rect(x - 3.0, y, 1, 5)
      pen.rect(x + 3.0, y, 1, 5)
    }
  }

  fill(pen, "rgb(140 80 20 / 0.2)")
  pen.restore()
}

pub fn dim_wall(pen: Pen, dimness: F64) {
  trace_wall(pen)
  pen.save()
  pen.global_alpha = dimness
  pen.global_composite_operation = :multiply
  fill_glow(pen, Point { x: peak.x, y: floor_line + 60.0 }, 520.0, [
    "#d98a58", "#7d4460", "#3a2c6e",
  ])
  pen.restore()
}

pub fn draw_floor(pen: Pen, lantern: Point) {
  pen.begin_path()
  pen.round_rect(margin, floor_line, width - 2.0 * margin, height - floor_line, [0, 0, 26, 26])
  fill_glow(pen, lantern, 420.0, ["#8a5236", "#523029", "#2b1c2b"])
  for (size, color) in [
    (1.0, "#b8452f38"), (0.8, "#f7c04a14"), (0.62, "#2fa89322"), (0.42, "#b8452f38"),
  ] {
    oval(pen, Point { x: 320.0, y: 558.0 + 12.0 * size * size }, 276.0 * size, 68.0 * size)
    fill(pen, color)
  }
}

// The two halves mirror each other.
pub fn draw_front(pen: Pen) {
  for mirror in [1.0, -1.0] {
    pen.save()
    pen.translate(peak.x, 0)
    pen.scale(mirror, 1)
    draw_flap(pen)
    draw_flags(pen)
    pen.restore()
  }

  pen.begin_path()
  pen.move_to(9, eaves - 2.0)
  pen.line_to(peak.x, peak.y - 3.0)
  pen.line_to(width - 9.0, eaves - 2.0)
  stroke(pen, "#7e3526", 17.0)
  stroke(pen, "#b5533a", 11.0)
}

fn draw_flap(pen: Pen) {
  edge = peak.x - margin + 4.0
  pen.begin_path()
  pen.move_to(edge, eaves)
  pen.line_to(edge - 92.0, eaves - 26.0)
  pen.quadratic_curve_to(edge - 80.0, 270, edge - 20.0, 372)
  pen.quadratic_curve_to(edge - 42.0, 430, edge - 44.0, 500)
  pen.line_to(edge, 512)
  folds = ["#cf7445", "#9b452f", "#bd6039", "#83372a", "#a34c31", "#5f2824"]
  fill_fade(pen, Point { x: edge - 92.0, y: 110.0 }, Point { x: edge + 4.0, y: 100.0 }, folds)
  pen.begin_path()
  pen.move_to(edge - 22.0, 370)
  pen.line_to(edge, 378)
  stroke(pen, "#f0cf94", 5.0)
}

fn draw_flags(pen: Pen) {
  slope = (eaves - peak.y) / (peak.x - margin)
  for i in 0..9 {
    x = 6.0 + F64(i) * 33.0
    y = peak.y + x * slope
    polygon(pen, [(x, y), (x + 26.0, y + 26.0 * slope), (x + 12.0, y + 30.0)])
    fill(pen, flag_colors[i % flag_colors.size])
  }
}
