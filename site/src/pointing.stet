// What the player is pointing at. Each picture picks it out, which ties a cube to its shadow.
import ./notebook
import ./play
import ./rules/hooks { Hook }
import ./rules/shape { Cell }

type Pointed = nothing | cube(Cell) | beam(List<Cell>) | hook(Hook)

var pointed = Pointed.nothing

// This stands in whenever nothing is pointed at, for as long as its button has the focus.
var focused_hook: Hook? = none

pub live cube: Cell? = if @pointed is :cube(cell) { cell } else { none }

pub live cells: List<Cell> = match @pointed {
  :nothing => forecast_by(@focused_hook)
  :cube(cell) => [cell]
  :beam(on_the_way) => on_the_way
  :hook(hook) => forecast_by(hook)
}

// A forecast's cubes are scattered among others, so the pictures dim the rest.
pub live is_at_forecast = @pointed is :nothing | :hook(_) and not @cells.is_empty()

fn forecast_by(hook: Hook?) -> List<Cell> {
  (some(clues), some(chosen)) = (notebook.clues, hook) else return []
  clues.forecast(chosen)?.cubes() else []
}

// A finger never leaves what it touched, so the picking out also ends when the scene changes.
task forget {
  restart on play.game.lantern, play.game.phase, play.puzzle_id

  stop()
}

pub fn at_cube(cell: Cell?) {
  @pointed = if cell is some(it) { :cube(it) } else { :nothing }
}

pub fn along_beam(on_the_way: [Cell]) { @pointed = :beam(on_the_way.list()) }

pub fn at_hook(hook: Hook) { @pointed = :hook(hook) }

pub fn focus_hook(hook: Hook) {
  @focused_hook = hook
  stop()
}

pub fn blur_hook() { @focused_hook = none }

pub fn stop() { @pointed = :nothing }
