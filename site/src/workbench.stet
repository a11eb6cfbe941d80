// The player's model, which a drag turns and a tap carves.
import browser
import icons { Icon }
import extra/gestures
import ./pictures/bench { Bench }
import ./pictures/camera { Cube, Orbit }
import ./pictures/drawing { Pen, density }
import ./play
import ./pointing
import ./rules/plane { Point }
import ./rules/shape { Cell }

type Tool = carve | put_back

var tool = Tool.carve
var orbit = Orbit { yaw: -0.5 }

live picture = Bench {
  side: play.level.side,
  orbit: @orbit,
  cubes: play.game.model.cubes().map(cell => Cube { cell }),
  marked: pointing.cells,
}

// Shift and the right button swap the tools, to save a trip to the toolbar.
fn is_carving(event: PointerEvent) -> Bool {
  (@tool == :carve) != (event.shift or event.button == 2)
}

fn cell_under(event: PointerEvent) -> Cell? {
  point = Point { x: event.x, y: event.y } * (bench.width / event.width)
  target = bench.target_at(point, play.game.model, play.level.side, @orbit)
  if is_carving(event) { target.cube } else { target.space }
}

fn tap(event: PointerEvent) {
  cell = cell_under(event) else return
  play.set_cube(cell, not is_carving(event))
  pointing.at_cube(if event.touch { none } else { cell_under(event) })
}

pub view Model() {
  var pen: Pen? = none
  var pointers = gestures.Pointers.new()

  task paint {
    restart on @pen is none, @picture

    if @pen is some(pen) { @picture.draw(pen) }
  }

  <canvas
    id="model"
    width={bench.width * density}
    height={bench.height * density}
    role="img"
    aria-label="Your model"
    on.mount={@pen = element.get_context("2d")}
    on.pointerdown={@pointers.press(event)}
    on.pointermove={
      if @pointers.move(event) is some(drag) {
        @orbit = @orbit.dragged(drag.dx, drag.dy)
        pointing.stop()
      } else if not event.touch {
        pointing.at_cube(cell_under(event))
      }
    }
    on.pointerleave={pointing.stop()}
    on.pointerup={if @pointers.lift(event) { tap(event) }}
    on.pointercancel={@pointers.cancel(event)}
    on.contextmenu.prevent={}
  ></canvas>
}

pub view Tools() {
  <div class="tools">
    <div class="segmented" role="group" aria-label="Tool">
      <button aria-pressed={@tool == :carve} on.click={@tool = :carve}>
        <Icon name={icons.pickaxe}/>"Carve"
      </button>
      <button aria-pressed={@tool == :put_back} on.click={@tool = :put_back}>
        <Icon name={icons.box}/>"Put back"
      </button>
    </div>
    <button
      class="icon ghost end"
      aria-label="Undo"
      data-tip="Undo"
      disabled={not play.can_undo}
      on.click={play.undo()}
    >
      <Icon name={icons.undo_2}/>
    </button>
    <button
      class="icon ghost"
      aria-label="Redo"
      data-tip="Redo"
      disabled={not play.can_redo}
      on.click={play.redo()}
    >
      <Icon name={icons.redo_2}/>
    </button>
    <button
      class="icon ghost"
      aria-label="Refill the block"
      data-tip="Refill the block"
      on.click={play.refill()}
    >
      <Icon name={icons.paint_bucket}/>
    </button>
  </div>
}
