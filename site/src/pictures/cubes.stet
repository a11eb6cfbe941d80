// Paints cubes as toy blocks, with a color for each layer.
import browser
import ../rules/plane { Outline }
import ../rules/shape { Cell, Coordinate, Side }
import ./camera { Camera, Cube, Face }
import ./drawing { Pen, fill, stroke, trace }

const layer_hues = [168, 205, 258, 335, 38]

pub fn hue_of_layer(layer: Coordinate) -> Int { layer_hues[layer] }

pub fn draw_cubes(pen: Pen, camera: Camera, cubes: [Cube], side: Side) {
  for face in camera.faces(cubes, side) { draw_face(pen, face, camera.radius / 150.0) }
}

fn draw_face(pen: Pen, face: Face, line_width: F64) {
  hue = hue_of_layer(face.cell.y)
  lightness = 24.0 + 50.0 * face.light
  trace(pen, [face.outline])
  fill(pen, "hsl({hue} 48% {lightness - 6.0}%)")
  stroke(pen, "hsl({hue} 45% 17%)", line_width)

  // A lighter panel inside the face makes its edges look beveled.
  middle = face.outline.middle()
  trace(pen, [Outline { corners: face.outline.corners.map(at => middle + (at - middle) * 0.84) }])
  fill(pen, "hsl({hue} 58% {lightness}%)")
}

// The board is faint, so that it hides nothing when the model is seen from below.
pub fn draw_board(pen: Pen, camera: Camera, side: Side) {
  trace(pen, camera.board(side).map(square => square.outline))
  fill(pen, "rgb(255 214 150 / 0.1)")
  stroke(pen, "rgb(255 214 150 / 0.35)", 1.0)
}

// The marks show through whatever is in front of them.
pub fn mark_cells(pen: Pen, camera: Camera, cells: [Cell], side: Side) {
  for face in camera.faces(cells.map(cell => Cube { cell }), side) {
    trace(pen, [face.outline])
    fill(pen, "rgb(255 244 214 / 0.3)")
    stroke(pen, "#fff", 1.8)
  }
}
