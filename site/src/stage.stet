// The inside of the tent, where the player moves the lantern and studies the wall.
import browser
import extra/gestures
import ./hook_buttons { HookButton }
import ./lantern
import ./mouse
import ./pictures/cloth
import ./pictures/drawing { Pen, density }
import ./pictures/tent { Tent }
import ./pictures/wall
import ./play
import ./pointing
import ./rules/hooks { Hook }
import ./rules/plane { Point, Segment }

live shadow =
  play.game.lantern.map(hook => { wall.shadow_from(hook, play.game, tent.frame_of(hook)) })

live picture = Tent {
  side: play.level.side,
  pose: lantern.pose,
  hook: play.game.lantern,
  glow: lantern.glow,
  unveiled: play.game.unveiled(),
  pointed: pointing.cube,
}

// The patches of wall within `reach` of the pointer, all the way along a step that it has just
// `moved`. There are none until the shadow shows.
fn patches_under(event: PointerEvent, reach: F64, moved: Point = Point {}) -> List<Int> {
  hook = play.game.lantern else return []
  if lantern.glow == 0.0 { return [] }
  (frame, scale) = (tent.frame_of(hook), cloth.width / event.width)
  here = Point { x: event.x, y: event.y }
  stroke = Segment {
    from: frame.point_on_wall((here - moved) * scale),
    to: frame.point_on_wall(here * scale),
  }

  play.game.patches_near(stroke, reach, hook)
}

fn reach_of(event: PointerEvent) -> F64 {
  if event.touch { 10.0 } else { 5.0 }
}

// A finger gets a little way before the browser takes it for a scroll, and that mustn't carve.
fn is_scrolling_floor(event: PointerEvent) -> Bool {
  (event.touch or event.pen) and event.y * cloth.width / event.width >= cloth.floor_line
}

fn point_along_beam(event: PointerEvent) {
  hook = play.game.lantern else return
  shades = play.game.shades(hook)

  // A sliver of a mistake is too thin to hit, so one that's near will do.
  candidates = patches_under(event, 0.0) + patches_under(event, reach_of(event))
  mistake = candidates.first_where(it => shades[it] is :spill | :gap)
  index = mistake else candidates.first() else return pointing.stop()
  patch = play.game.patches(hook)[index]

  // In a gap, it's the empty cells that matter, since one of them needs a cube.
  is_gap = shades[index] == :gap
  pointing.along_beam(patch.cells.filter(cell => is_gap or play.game.model.has(cell)))
}

pub view Stage() {
  var pen: Pen? = none

  // These are followed one by one, or a resting finger's least tremble would count as a pinch.
  var pointers = Map<Int, gestures.Pointers>()

  // Only a pointer that has had the wall to itself can tap.
  var is_alone = true

  fn press(event: PointerEvent) {
    forget(event)
    @pointers.get_or_insert(event.id, gestures.Pointers.new()).press(event)
    @is_alone = @pointers.size == 1
  }

  fn rub(event: PointerEvent, moved: Point = Point {}) {
    play.carve_along_beams(event.id, patches_under(event, reach_of(event), moved: moved))
    point_along_beam(event)
  }

  fn lift(event: PointerEvent) {
    if edit @pointers.get(event.id) is some(pointer) and pointer.lift(event) and @is_alone {
      rub(event)
    }

    forget(event)
  }

  fn forget(event: PointerEvent) {
    _ = @pointers.swap_remove(event.id)
    play.end_stroke(event.id)
  }

  task paint {
    restart on @pen is none, @picture, @shadow

    if @pen is some(pen) { @picture.draw(pen, @shadow) }
  }

  <div class="stage">
    <div
      class="scene"
      class.rubbable={play.game.lantern is not none and not play.game.is_over()}
      on.pointerdown={
        if mouse.button_of(event).rubs_wall and not is_scrolling_floor(event) { press(event) }
        hook_buttons.note_press_elsewhere()
      }
      on.pointermove={
        if mouse.is_letting_go(event) {
          lift(event)
        } else if edit @pointers.get(event.id) is some(pointer)
            and pointer.move(event) is some(drag) {
          rub(event, moved: Point { x: drag.dx, y: drag.dy })
        } else {
          point_along_beam(event)
        }
      }
      on.pointerup={lift(event)}
      on.pointercancel={forget(event)}
      on.pointerleave={if not event.touch { pointing.stop() }}
    >
      <canvas
        id="tent"
        width={cloth.width * density}
        height={cloth.height * density}
        role="img"
        aria-label="The inside of the tent"
        on.mount={@pen = element.get_context("2d")}
      ></canvas>
      // Whether a finger scrolls depends on the element under it, so these parts have their own.
      <div class="floor"></div>
      <div class="curtain"></div>
      <div class="curtain right"></div>
    </div>
    if play.game.lantern is none { <Invitation/> }
    for hook in Hook.all { <HookButton hook={hook}/> }
  </div>
}

view Invitation() {
  <div class="invitation">
    <p class="large">"Someone has hidden a stack of {play.level.cube_count} cubes in here."</p>
    <p>"Hang the lantern on a numbered hook to see its shadow."</p>
  </div>
}
