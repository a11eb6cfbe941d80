// The player's model, which a drag turns and a tap carves.
import browser
import icons { Icon }
import extra/gestures
import ./motion { glide }
import ./mouse
import ./notebook
import ./pictures/bench { Bench, cubes_on_the_way }
import ./pictures/camera { Cube }
import ./pictures/drawing { Pen, density }
import ./play
import ./pointing
import ./rules/plane { Point }
import ./rules/shape { Cell }
import ./viewpoint

type Tool = carve | put_back

var tool = Tool.carve

// The cubes as they're drawn, which shrink and swell to catch up with the model.
var cubes = play.game.model.cubes().map(cell => Cube { cell })

live picture = Bench {
  side: play.level.side,
  orbit: viewpoint.orbit,
  cubes: @cubes.filter(cube => cube.cell.is_inside(play.level.side)),
  clues: notebook.clues,
  picked_out: pointing.cells,
  is_dimmed: pointing.is_at_forecast,
  real: play.game.unveiled(),
}

task follow_model {
  restart on play.game.model

  start = @cubes
  await glide(200ms, share => @cubes = cubes_on_the_way(start, play.game.model, share))
}

task start_by_carving {
  restart on play.puzzle_id

  @tool = :carve
}

// Shift and the right button swap the tools, to save a trip to the toolbar.
fn is_carving(event: PointerEvent) -> Bool {
  (@tool == :carve) != (event.shift or mouse.button_of(event).swaps_tool)
}

fn cell_under(event: PointerEvent) -> Cell? {
  if play.game.is_over() { return none }
  point = Point { x: event.x, y: event.y } * (bench.width / event.width)
  target = bench.target_at(point, play.game.model, play.level.side, viewpoint.orbit)
  if is_carving(event) { target.cube } else { target.space }
}

fn tap(event: PointerEvent) {
  cell = cell_under(event) else return
  play.set_cube(cell, not is_carving(event))
  pointing.at_cube(if event.touch { none } else { cell_under(event) })
}

pub view Model() {
  var pen: Pen? = none
  var pointers = gestures.Pointers.new()

  fn lift(event: PointerEvent) {
    if @pointers.lift(event) and mouse.button_of(event).taps_model { tap(event) }
  }

  task paint {
    restart on @pen is none, @picture

    if @pen is some(pen) { @picture.draw(pen) }
  }

  <canvas
    id="model"
    width={bench.width * density}
    height={bench.height * density}
    role="img"
    aria-label={if play.game.is_over() { "Your model beside the real stack" } else { "Your model" }}
    on.mount={@pen = element.get_context("2d")}
    on.pointerdown={@pointers.press(event)}
    on.pointermove={
      if mouse.is_letting_go(event) {
        lift(event)
      } else if @pointers.move(event) is some(drag) {
        viewpoint.turn_by(drag.dx, drag.dy)
        pointing.stop()
      } else if not event.touch {
        pointing.at_cube(cell_under(event))
      }
    }
    on.pointerleave={pointing.stop()}
    on.pointerup={lift(event)}
    on.pointercancel={@pointers.cancel(event)}
    on.contextmenu.prevent={}
  ></canvas>
  if play.game.is_over() {
    <div class="captions"><span>"Your model"</span><span>"The real stack"</span></div>
  }
}

pub view Tools() {
  <div class="tools">
    <div class="segmented" role="group" aria-label="Tool">
      <button aria-pressed={@tool == :carve} on.click={@tool = :carve}>
        <Icon name={icons.pickaxe}/>"Carve"
      </button>
      <button aria-pressed={@tool == :put_back} on.click={@tool = :put_back}>
        <Icon name={icons.box}/>"Put back"
      </button>
    </div>
    <button
      class="ghost"
      aria-label="Lantern's view"
      data-tip="Look from the lantern"
      disabled={play.game.lantern is none or viewpoint.is_at_lantern}
      on.click={viewpoint.look_from_lantern()}
    >
      <Icon name={icons.eye}/><span class="wide-only">"Lantern's view"</span>
    </button>
    <button
      class="icon ghost end"
      aria-label="Undo"
      data-tip="Undo"
      disabled={not play.can_undo}
      on.click={play.undo()}
    >
      <Icon name={icons.undo_2}/>
    </button>
    <button
      class="icon ghost"
      aria-label="Redo"
      data-tip="Redo"
      disabled={not play.can_redo}
      on.click={play.redo()}
    >
      <Icon name={icons.redo_2}/>
    </button>
    <button
      class="icon ghost"
      aria-label="Refill the block"
      data-tip="Refill the block"
      on.click={play.refill()}
    >
      <Icon name={icons.paint_bucket}/>
    </button>
  </div>
}
