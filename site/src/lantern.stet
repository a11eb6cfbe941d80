// Carries the lantern from hook to hook. The ring of hooks turns as it goes.
import ./motion { glide }
import ./pictures/ring { Pose }
import ./play

pub var pose = Pose {}

// This is 0 on the way, and rises to 1 once the lantern hangs.
pub var glow = 0.0

task carry_lantern {
  restart on play.game.lantern

  @glow = 0.0
  start = @pose
  step = start.step_to(play.game.lantern.map(ring.pose_at) else Pose {})
  await glide(650ms, share => @pose = start + step * share)
  if play.game.lantern is not none { await glide(250ms, share => @glow = share) }
}
