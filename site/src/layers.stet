// The model as a floor plan for each layer. That reaches cubes on the inside, and needs no pointer.
import ./notebook
import ./pictures/cubes { hue_of_layer }
import ./pictures/symbols { Symbol }
import ./play
import ./pointing
import ./rules/shape { Cell, Coordinate }

// The plans turn with the tent, so that the lit wall is always at the top.
live turns = play.game.lantern?.wall.turns else 0

// Tab stops once in each layer, above or below this cell.
var cursor = Cell { x: 0, y: 0, z: 0 }

fn is_tab_stop(cell: Cell) -> Bool {
  last = play.level.side - 1
  cell.x == min(@cursor.x, last) and cell.z == min(@cursor.z, last)
}

fn id_of(cell: Cell) -> HtmlName { "cell-{cell.x}{cell.y}{cell.z}" }

fn move_focus(from: Cell, event: KeyEvent) {
  var step = match event.key {
    "ArrowLeft" => (-1, 0)
    "ArrowRight" => (1, 0)
    "ArrowUp" => (0, -1)
    "ArrowDown" => (0, 1)
    else => return
  }

  event.prevent_default()
  for _ in 0..@turns { step = (step.1, -step.0) }
  next = shape.cell_at(from.x + step.0, from.y, from.z + step.1, play.level.side) else return
  Window.focus(id_of(next))
}

pub view Layers() {
  <div class="layers" class.dimmed={pointing.is_at_forecast}>
    for layer in 0..play.level.side { <Plan layer={layer}/> }
  </div>
}

view Plan(layer: Coordinate) {
  live name = if layer == 0 {
    "Bottom"
  } else if layer == play.level.side - 1 {
    "Top"
  } else {
    "Layer {layer + 1}"
  }

  <div role="group" aria-label={@name}>
    <div
      class="plan"
      style.--side={play.level.side}
      style.--hue={hue_of_layer(layer)}
      style.--turns={@turns}
    >
      for cell in shape.all_cells(play.level.side).filter(it => it.y == layer)
          key (cell.x, cell.z) {
        <Square cell={cell}/>
      }
    </div>
    <small aria-hidden="true">{@name}</small>
  </div>
}

view Square(cell: Cell) {
  live mark = notebook.clues?.mark_of(cell)
  live place = "Layer {cell.y + 1}, row {cell.z + 1}, column {cell.x + 1}"

  <button
    id={id_of(cell)}
    class="plain"
    class.picked-out={pointing.cells.has(cell)}
    tabindex={if is_tab_stop(cell) { 0 } else { -1 }}
    aria-label={if @mark is some(mark) { "{@place}, {mark.label}" } else { @place }}
    aria-pressed={play.game.model.has(cell)}
    on.click={play.set_cube(cell, not play.game.model.has(cell))}
    on.keydown={move_focus(cell, event)}
    on.focus={
      @cursor = cell
      pointing.at_cube(cell)
    }
    on.blur={pointing.stop()}
    on.pointerenter={pointing.at_cube(cell)}
    on.pointerleave={pointing.stop()}
  >
    if @mark is some(mark) { <Symbol mark={mark}/> }
  </button>
}
