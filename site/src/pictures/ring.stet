// The ring of hooks on the tent's floor. It's drawn small and wide, to leave the wall clear.
import ../rules/hooks { Hook, hook_distance }
import ../rules/plane { Point }
import ./camera { shortest_turn }

pub const center = Point { x: 320.0, y: 558.0 }

// Which way the player faces, and where the lantern is. Its `height` is in the picture's units.
// The defaults have it standing on the floor.
pub data Pose { yaw: F64 = -0.11, bearing: F64 = -0.11, height: F64 = 30.0 }
pub Pose is vector

// The player stands a little to one side of the lantern, to see past it to the stack.
pub fn pose_at(hook: Hook) -> Pose {
  bearing = camera.orbit_at(hook).yaw
  Pose { yaw: bearing - F64(hook.right).sign() * 0.28, bearing, height: 66.0 + F64(hook.up) * 0.55 }
}

// The step to another pose, which goes the short way round the ring.
pub fn Pose.step_to(self, goal: Pose) -> Pose {
  turn = shortest_turn(@bearing, goal.bearing)
  step = goal - self
  Pose { ..step, bearing: turn, yaw: step.yaw + turn - step.bearing }
}

// A place on the floor, and how much its nearness enlarges what stands there.
pub data Footing { at: Point, scale: F64 }

pub fn footing(bearing: F64, yaw: F64) -> Footing {
  angle = bearing - yaw
  scale = 1.0 / (1.0 - 0.2 * angle.cos())

  // The far hooks are spread outward, so that their numbers cover neither the stack nor the
  // lantern.
  spread = 36.0 * max(0.0, -angle.cos()) * (4.0 * angle.sin()).tanh()

  // The ring is squared off, so that two hooks at its side are still a finger's width apart.
  nearness = (4.0 * angle.cos()).tanh()
  offset = Point { x: 232.0 * angle.sin() * scale + spread, y: 46.0 * nearness * scale }
  Footing { at: center + offset, scale }
}

pub fn footing_of(hook: Hook, yaw: F64) -> Footing { footing(pose_at(hook).bearing, yaw) }
