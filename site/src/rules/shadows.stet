// Compares the shadows that two shapes throw from one hook.
import ./beams { beams_from }
import ./hooks { Hook }
import ./plane { Outline }
import ./shape { Cell, Shape, Side }

// In thousandths of a square unit. Even the thinnest sliver counts for something.
type Area = Int where it >= 1

// The piece of wall where one beam lands. It's dark if any of these cells holds a cube.
pub data Patch { cells: List<Cell>, outline: Outline, area: Area }

pub fn Patch.is_shaded_by(self, shape: Shape) -> Bool {
  claim result == any cell in @cells { shape.has(cell) }

  @cells.any(cell => shape.has(cell))
}

// How a model's shadow compares with the secret's on one patch. A spill is the model's shadow
// where the wall should be lit, and a gap is the secret's shadow where the model has none.
pub type Shade = lit | matched | spill | gap

pub table shade(by_model: Bool, by_secret: Bool) -> Shade {
  false | false => :lit
  true  | true  => :matched
  true  | false => :spill
  false | true  => :gap
}

// All of the wall that the block could shade from this hook.
pub fn patches_from(hook: Hook, side: Side) -> List<Patch> {
  beams_from(hook, side).map(beam => {
    outline = beam.outline(hook)
    Patch { cells: beam.cells, outline, area: (outline.area() * 1000.0).round().to_int_clamped(1) }
  })
}

pub spec fn is_same_shadow(patches: [Patch], a: Shape, b: Shape) -> Bool {
  every patch in patches { patch.is_shaded_by(a) == patch.is_shaded_by(b) }
}

// The area that one shape shades and the other doesn't, whichever way round.
pub fn difference(patches: [Patch], a: Shape, b: Shape) -> Int {
  claim result >= 0
  claim (result == 0) == is_same_shadow(patches, a, b)

  patches.sum(patch => if patch.is_shaded_by(a) == patch.is_shaded_by(b) { 0 } else { patch.area })
}

// The cells that light gets through, which therefore can't hold a cube of the shape.
pub fn lit_cells(patches: [Patch], shape: Shape) -> Shape {
  claim every cell: Cell {
    result.has(cell)
      == any patch in patches { patch.cells.has(cell) and not patch.is_shaded_by(shape) }
  }

  var lit = Shape.empty()
  for patch in patches {
    if patch.is_shaded_by(shape) { continue }
    for cell in patch.cells { lit.set(cell, true) }
  }

  lit
}
