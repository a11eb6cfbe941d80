// The things that stand on the tent's floor: the poles, the lantern and the hidden stack.
import browser
import math { tau }
import ../rules/hooks { Hook }
import ../rules/plane { Point }
import ../rules/shape { Shape, Side }
import ./camera { Camera, Cube, Orbit }
import ./cubes { draw_cubes }
import ./drawing { Pen, fill, fill_fade, fill_glow, oval, polygon, stroke, trace }
import ./ring { Footing, Pose }

// Draws everything from back to front. `stack` is none for as long as it's hidden.
pub fn draw_props(pen: Pen, pose: Pose, stack: Shape?, side: Side) {
  lantern = ring.footing(pose.bearing, pose.yaw)
  poles = Hook.all.sorted_by(hook => ring.footing_of(hook, pose.yaw).scale)
  for hook in poles[..4] { draw_pole(pen, hook, pose.yaw) }
  draw_stump(pen)
  camera = Camera {
    orbit: Orbit { yaw: pose.yaw, pitch: 0.3 },
    center: ring.center - Point { y: 50.0 },
    radius: 47.0,
  }

  if stack is some(cubes) {
    draw_cubes(pen, camera, cubes.cubes().map(cell => Cube { cell }), side)
  } else {
    draw_mystery(pen, camera, side)
  }

  for hook in poles[4..] { draw_pole(pen, hook, pose.yaw) }
  draw_lantern(pen, lantern, pose.height)
}

fn move_pen_to(pen: Pen, place: Footing) {
  pen.translate(place.at.x, place.at.y)
  pen.scale(place.scale, place.scale)
}

// A pole curls over at the top, so that its hook is right above its number.
fn draw_pole(pen: Pen, hook: Hook, yaw: F64) {
  top = -ring.pose_at(hook).height - 7.0
  pen.save()
  move_pen_to(pen, ring.footing_of(hook, yaw))
  pen.begin_path()
  pen.move_to(0, 0)
  pen.quadratic_curve_to(-15, -4, -15, -18)
  pen.arc(-7.5, top + 2.0, 7.5, tau / 2.0, 0)
  pen.arc(-2.5, top + 4.0, 2.5, 0, tau / 2.0)
  stroke(pen, "#22131a", 4.2)
  stroke(pen, "#d9a566", 2.0)
  pen.restore()
}

fn draw_stump(pen: Pen) {
  top = ring.center - Point { y: 21.0 }
  left = ring.center - Point { x: 48.0 }
  right = ring.center + Point { x: 48.0 }
  oval(pen, ring.center, 48.0, 14.0)
  pen.rect(left.x, top.y, 96, 21)
  fill_fade(pen, left, right, ["#3a2119", "#8a5632", "#75462a", "#33190f"])
  oval(pen, top, 48.0, 14.0)
  fill(pen, "#dba96c")
  for size in [0.82, 0.6, 0.36] {
    oval(pen, top, 48.0 * size, 14.0 * size)
    stroke(pen, "#b9844d", 1.0)
  }
}

// The whole block, as a ghost with a question mark on it.
fn draw_mystery(pen: Pen, camera: Camera, side: Side) {
  for face in camera.faces(shape.all_cells(side).map(cell => Cube { cell }), side) {
    trace(pen, [face.outline])
    fill(pen, "hsl(250 42% {14.0 + 26.0 * face.light}% / 0.94)")
    stroke(pen, "rgb(205 195 255 / 0.25)", 0.8)
  }

  pen.font = "bold 42px Georgia, serif"
  pen.text_align = :center
  pen.fill_style = "#ffe3ae"
  pen.fill_text("?", camera.center.x, camera.center.y + 18.0)
}

fn draw_lantern(pen: Pen, place: Footing, height: F64) {
  pen.save()
  move_pen_to(pen, place)
  pen.translate(0, 19.0 - height)
  oval(pen, Point {}, 80.0, 80.0)
  fill_glow(pen, Point {}, 80.0, ["#ffe2a0cc", "#ffb04d44", "#ff963214", "#ff963200"])

  oval(pen, Point { y: -15.0 }, 4.5, 5.0)
  stroke(pen, "#3a1c18", 1.6)
  oval(pen, Point {}, 9.5, 11.0)
  fill_glow(pen, Point {}, 11.0, ["#ffffff", "#fff3c0", "#ffc552"])
  stroke(pen, "#8f2a20", 1.2)
  polygon(pen, [(-3.5, -15.0), (3.5, -15.0), (8.5, -8.0), (-8.5, -8.0)])
  fill(pen, "#cf4632")
  polygon(pen, [(-7.0, 8.0), (7.0, 8.0), (9.5, 14.0), (-9.5, 14.0)])
  fill(pen, "#cf4632")
  pen.restore()
}
