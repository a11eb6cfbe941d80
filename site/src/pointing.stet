// What the player is pointing at. Each picture marks it, which ties a cube to its shadow.
import ./play
import ./rules/shape { Cell }

type Pointed = nothing | cube(Cell) | beam(List<Cell>)

var pointed = Pointed.nothing

pub live cube: Cell? = if @pointed is :cube(cell) { cell } else { none }

pub live cells: List<Cell> = match @pointed {
  :nothing => []
  :cube(cell) => [cell]
  :beam(on_the_way) => on_the_way
}

// A finger never leaves what it touched, so the marks also go when the scene changes.
task forget {
  restart on play.game.lantern, play.game.phase, play.puzzle_id

  stop()
}

pub fn at_cube(cell: Cell?) {
  @pointed = if cell is some(it) { :cube(it) } else { :nothing }
}

pub fn along_beam(on_the_way: [Cell]) { @pointed = :beam(on_the_way.list()) }

pub fn stop() { @pointed = :nothing }
