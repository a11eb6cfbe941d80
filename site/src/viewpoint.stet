// Where the player looks at the model from. It follows the lantern until a drag takes over.
import ./motion { glide }
import ./pictures/camera { Orbit }
import ./play

const opening = Orbit { yaw: -0.5 }

pub var orbit = opening
var is_held = false

pub fn turn_by(dx: F64, dy: F64) {
  @is_held = true
  @orbit = @orbit.dragged(dx, dy)
}

pub fn look_from_lantern() { @is_held = false }

pub live is_at_lantern = not @is_held and play.game.lantern is not none

task let_go {
  restart on play.game.lantern, play.game.phase, play.puzzle_id

  @is_held = false
}

task follow_lantern {
  run while not @is_held and not play.game.is_over()
  restart on play.game.lantern

  await glide_to(play.game.lantern.map(camera.orbit_at) else opening)
}

// At the end, the two stacks turn by themselves.
task show_off {
  run while not @is_held and play.game.is_over()

  await glide_to(Orbit { yaw: @orbit.yaw + 0.6 })
  if motion.is_reduced() { return }
  var last_frame = await Window.next_frame()
  loop {
    now = await Window.next_frame()

    // A hidden tab gets no frames, so a long gap counts as a short one.
    @orbit.yaw += min(now - last_frame, 100.0) * 0.0006
    last_frame = now
  }
}

fn glide_to(goal: Orbit) {
  start = @orbit
  step = Orbit { ..goal - start, yaw: camera.shortest_turn(start.yaw, goal.yaw) }
  await glide(650ms, share => @orbit = start + step * share)
}
