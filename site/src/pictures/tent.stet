// The picture of the tent, with the shadow on its wall.
import browser
import ../rules/beams { shadow_of_cube }
import ../rules/hooks { Hook }
import ../rules/plane { Point }
import ../rules/shape { Cell, Shape, Side }
import ./cloth
import ./drawing { Pen, fill, fill_fade, polygon, stroke, trace, wipe }
import ./props { draw_props }
import ./ring { Pose }
import ./wall { Frame, Shadow }

const wall_center = Point { x: 320.0, y: 276.0 }

const frames = Hook.all.map(hook => wall.frame_for(hook, wall_center, 1.5))

pub fn frame_of(hook: Hook) -> Frame { frames[Int(hook)] }

pub data Tent {
  side: Side,
  pose: Pose,
  hook: Hook?,
  // The lantern is turned down to 0 on its way between hooks, so that no shadow is seen for free.
  glow: F64,
  unveiled: Shape?,
  pointed: Cell?,
}

pub fn Tent.draw(self, pen: Pen, shadow: Shadow?) {
  wipe(pen)
  lantern = ring.footing(@pose.bearing, @pose.yaw)
  cloth.draw_wall(pen, @hot_spot(), @pose.yaw)
  if shadow is some(cast) and @glow > 0.0 {
    pen.global_alpha = @glow
    cast.draw(pen)
    cast.draw_rings(pen)
    @outline_pointed_cube(pen)
    pen.global_alpha = 1
  }

  cloth.dim_wall(pen, 1.0 - @glow)
  cloth.draw_floor(pen, lantern.at)
  draw_beam(pen, lantern.at - Point { y: (@pose.height - 19.0) * lantern.scale }, @glow)
  cloth.draw_front(pen)
  draw_props(pen, @pose, @unveiled, @side)
}

fn Tent.outline_pointed_cube(self, pen: Pen) {
  (some(cell), some(hook)) = (@pointed, @hook) else return
  trace(pen, [frame_of(hook).place_outline(shadow_of_cube(cell, @side, hook))])
  fill(pen, "rgb(255 255 255 / 0.2)")
  stroke(pen, "#33203f", 5.0)
  stroke(pen, "#fff", 2.5)
}

// The wall is brightest straight across from the lantern.
fn Tent.hot_spot(self) -> Point {
  resting = Point { x: wall_center.x, y: cloth.floor_line }
  hook = @hook else return resting
  across = frame_of(hook).place(Point { x: F64(hook.right), y: F64(hook.up) })
  resting + (across - resting) * @glow
}

fn draw_beam(pen: Pen, flame: Point, glow: F64) {
  top = cloth.floor_line
  polygon(pen, [(flame.x, flame.y), (130.0, top), (510.0, top)])
  colors: List<Str> = ["rgb(255 222 150 / {0.4 * glow})", "rgb(255 222 150 / {0.1 * glow})"]
  fill_fade(pen, flame, Point { x: flame.x, y: top }, colors)
}

pub const card_size = 64.0

// The middle of the wall in miniature.
pub fn draw_card(pen: Pen, shadow: Shadow) {
  shown_width = 420.0
  wipe(pen)
  pen.begin_path()
  pen.rect(0, 0, card_size, card_size)
  fill(pen, "#ffe2a2")
  pen.scale(card_size / shown_width, card_size / shown_width)
  pen.translate(shown_width / 2.0 - wall_center.x, shown_width / 2.0 - wall_center.y)
  shadow.draw(pen)
}
