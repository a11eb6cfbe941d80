// Paints cubes as toy blocks, with a color for each layer.
import browser
import ../rules/clues { Clues, Mark }
import ../rules/plane { Outline, Point }
import ../rules/shape { Cell, Coordinate, Side }
import ./camera { Camera, Cube, Face }
import ./drawing { Pen, fill, stroke, trace }
import ./symbols

const layer_hues = [168, 205, 258, 335, 38]

pub fn hue_of_layer(layer: Coordinate) -> Int { layer_hues[layer] }

pub fn draw_cubes(pen: Pen, camera: Camera, cubes: [Cube], side: Side, clues: Clues? = none) {
  for face in camera.faces(cubes, side) {
    draw_face(pen, face, camera.radius / 150.0, clues?.mark_of(face.cell))
  }
}

fn draw_face(pen: Pen, face: Face, line_width: F64, mark: Mark?) {
  hue = hue_of_layer(face.cell.y)
  lightness = 24.0 + 50.0 * face.light
  trace(pen, [face.outline])
  fill(pen, "hsl({hue} 48% {lightness - 6.0}%)")
  stroke(pen, "hsl({hue} 45% 17%)", line_width)

  // A lighter panel inside the face makes its edges look beveled.
  middle = face.outline.middle()
  trace(pen, [Outline { corners: face.outline.corners.map(at => middle + (at - middle) * 0.84) }])
  shown = mark else return fill(pen, "hsl({hue} 58% {lightness}%)")

  // A mark darkens or pales the panel, which keeps its layer's hue.
  (panel, ink) = match shown {
    :ruled_out => ("hsl({hue} 40% {10.0 + lightness * 0.26}%)", "hsl({hue} 45% 74%)")
    :in_doubt => ("hsl({hue} 80% {74.0 + lightness * 0.2}%)", "hsl({hue} 55% 20%)")
    :sure => ("hsl({hue} 62% {30.0 + lightness * 0.36}%)", "#fff")
  }

  fill(pen, panel)
  draw_symbol(pen, face.outline, shown, ink)
}

// The symbol lies flat on the face, as near upright as it can, and is never mirrored.
fn draw_symbol(pen: Pen, face: Outline, mark: Mark, ink: Str) {
  [a, b, c, d] = face.corners else panic("a face has four corners")
  (first, second) = ((a + b - c - d) / 40.0, (a + d - b - c) / 40.0)
  is_first_steeper = (first.y * second.x).abs() > (second.y * first.x).abs()
  (steep, level) = if is_first_steeper { (first, second) } else { (second, first) }
  (right, down) = (level * level.x.sign(), steep * steep.y.sign())
  middle = face.middle()
  pen.save()
  pen.transform(right.x, right.y, down.x, down.y, middle.x, middle.y)
  pen.stroke_style = ink
  pen.line_width = if mark == :ruled_out { 1.6 } else { 2.6 }
  pen.stroke(Path2D(symbols.path_of(mark)))
  pen.restore()
}

// The board is faint, so that it hides nothing when the model is seen from below.
pub fn draw_board(pen: Pen, camera: Camera, side: Side) {
  trace(pen, camera.board(side).map(square => square.outline))
  fill(pen, "rgb(255 214 150 / 0.1)")
  stroke(pen, "rgb(255 214 150 / 0.35)", 1.0)
}

// The outlines show through whatever is in front of them.
pub fn outline_cells(pen: Pen, camera: Camera, cells: [Cell], side: Side) {
  for face in camera.faces(cells.map(cell => Cube { cell }), side) {
    trace(pen, [face.outline])
    fill(pen, "rgb(255 244 214 / 0.3)")
    stroke(pen, "#fff", 1.8)
  }
}
