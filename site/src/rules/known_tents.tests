// Stacks that players have already been given. A save holds only its tent's number, so if one of
// these changes, so does someone's game in progress. Mend the code, and not this list.
import ./levels { Level }
import ./puzzle { Puzzle }
import ./shape { Cell, Shape }

// The list stays as it was first written, with three digits for each cube: its x, y and z.
pub const known_tents: List<(Level, Int, Str)> = [
  (:cub, 1, "000 001 101 201 002 202 111 112 220 121 221 122"),
  (:cub, 2, "100 101 201 102 010 110 011 111 211 120 021 022"),
  (:cub, 100, "000 100 200 101 201 102 010 110 210 011 120 121"),
  (
    :scout,
    1,
    "000 200 001 201 301 202 003 103 203 210 011 111 211 "
      + "311 112 213 220 221 321 123 223 323 230 132 033 133",
  ),
  (
    :scout,
    2,
    "201 002 102 202 302 003 203 303 011 012 112 212 113 "
      + "020 021 121 022 122 222 023 031 032 132 033 133 233",
  ),
  (
    :scout,
    100,
    "300 201 002 102 202 003 103 203 310 311 212 312 013 "
      + "213 313 321 122 222 023 123 323 230 330 331 133 333",
  ),
  (
    :ranger,
    1,
    "400 401 202 302 402 103 403 204 404 010 112 212 013 113 213 313 413 214 314 414 020 "
      + "220 021 121 221 122 322 023 123 323 224 424 130 031 131 032 132 232 133 140 042 043",
  ),
  (
    :ranger,
    2,
    "100 300 001 101 201 301 401 002 102 202 302 402 003 103 403 004 404 110 210 310 410 "
      + "011 111 411 012 212 013 113 213 313 314 120 021 122 222 023 323 423 424 232 333 334",
  ),
  (
    :ranger,
    100,
    "000 400 001 201 301 401 002 102 202 402 103 303 403 004 104 304 404 110 310 410 "
      + "011 211 112 313 413 014 020 120 220 420 221 323 130 131 032 132 332 033 333 334 141 142",
  ),
]

pub fn known_stack(level: Level, number: Int) -> Shape {
  tent = known_tents.first_where(it => it.0 == level and it.1 == number) else panic("not listed")
  Shape.of(tent.2.words().list().map(cell_of_digits))
}

// The stack that the code makes today, for any tent.
pub fn stack_in(level: Level, number: Int) -> Shape { Puzzle(level, number).secret.shape }

fn cell_of_digits(digits: Str) -> Cell {
  [x, y, z] = digits.bytes.map(digit => Int(digit) - Int('0')) else panic("not a cell")
  Cell { x, y, z }
}

// The tests name a cube as layer-row-column, as the plans do.
pub fn name_of(cell: Cell) -> Text { "{cell.y + 1}-{cell.z + 1}-{cell.x + 1}" }

pub fn names_of(cells: [Cell]) -> Text { cells.map(name_of).join(" ") }

pub fn cell_named(name: Str) -> Cell {
  [layer, row, column] =
    name.split('-').list().filter_map(it => it.to_int()) else panic("not a cube")
  Cell { x: column - 1, y: layer - 1, z: row - 1 }
}
