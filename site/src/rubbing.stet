// Follows the mouse and fingers on the tent's wall, where they point along beams and rub them
// clear.
import extra/gestures
import ./lantern
import ./mouse
import ./pictures/cloth
import ./pictures/tent
import ./play
import ./pointing
import ./rules/plane { Point, Segment }

// The patches of wall within `reach` of the pointer, all the way along the segment that it has just
// `moved`. There are none until the shadow shows.
fn patches_under(event: PointerEvent, reach: F64, moved: Point = Point {}) -> List<Int> {
  hook = play.game.lantern else return []
  if lantern.glow == 0.0 { return [] }
  (frame, scale) = (tent.frame_of(hook), cloth.width / event.width)
  here = Point { x: event.x, y: event.y }
  segment = Segment {
    from: frame.point_on_wall((here - moved) * scale),
    to: frame.point_on_wall(here * scale),
  }

  play.game.patches_near(segment, reach, hook)
}

fn reach_of(event: PointerEvent) -> F64 {
  if event.touch { 10.0 } else { 5.0 }
}

// A finger gets a little way before the browser takes it for a scroll, and that mustn't carve.
fn is_scrolling_floor(event: PointerEvent) -> Bool {
  (event.touch or event.pen) and event.y * cloth.width / event.width >= cloth.floor_line
}

fn point_along_beam(event: PointerEvent) {
  hook = play.game.lantern else return
  shades = play.game.shades(hook)

  // A sliver of a mistake is too thin to hit, so one that's near will do.
  candidates = patches_under(event, 0.0) + patches_under(event, reach_of(event))
  mistake = candidates.first_where(it => shades[it] is :spill | :gap)
  index = mistake else candidates.first() else return pointing.stop()
  patch = play.game.patches(hook)[index]

  // In a gap, it's the empty cells that matter, since one of them needs a cube.
  is_gap = shades[index] == :gap
  pointing.along_beam(patch.cells.filter(cell => is_gap or play.game.model.has(cell)))
}

// `children` is the tent's picture. `on.press` hears of every pointer that comes down on it.
pub view Scene(children: view(), on.press) {
  // These are followed one by one, or a resting finger's least tremble would count as a pinch.
  var pointers = Map<Int, gestures.Pointers>()

  // Only a pointer that has had the wall to itself can tap.
  var is_alone = true

  fn follow(event: PointerEvent) {
    forget(event)
    @pointers.get_or_insert(event.id, gestures.Pointers.new()).press(event)
    @is_alone = @pointers.size == 1
  }

  fn rub(event: PointerEvent, moved: Point = Point {}) {
    play.carve_along_beams(event.id, patches_under(event, reach_of(event), moved: moved))
    point_along_beam(event)
  }

  fn lift(event: PointerEvent) {
    if edit @pointers.get(event.id) is some(pointer) and pointer.lift(event) and @is_alone {
      rub(event)
    }

    forget(event)
  }

  fn forget(event: PointerEvent) {
    _ = @pointers.swap_remove(event.id)
    play.end_stroke(event.id)
  }

  <div
    class="scene"
    class.rubbable={play.game.lantern is not none and not play.game.is_over()}
    on.pointerdown={
      if mouse.button_of(event).rubs_wall and not is_scrolling_floor(event) { follow(event) }
      on.press()
    }
    on.pointermove={
      if mouse.is_letting_go(event) {
        lift(event)
      } else if edit @pointers.get(event.id) is some(pointer)
          and pointer.move(event) is some(drag) {
        rub(event, moved: Point { x: drag.dx, y: drag.dy })
      } else {
        point_along_beam(event)
      }
    }
    on.pointerup={lift(event)}
    on.pointercancel={forget(event)}
    on.pointerleave={if not event.touch { pointing.stop() }}
  >
    children()
    // Whether a finger scrolls depends on the element under it, so these parts have their own.
    <div class="floor"></div>
    <div class="curtain"></div>
    <div class="curtain right"></div>
  </div>
}
