// The timing that all the page's animations share.

// Calls `step` on each frame with a share that eases from 0 to 1. Someone who has asked for less
// motion gets just the last step.
pub fn glide(time: Duration, step: fn(F64)) {
  if not is_reduced() {
    start = await Window.next_frame()
    var share = 0.0
    while share < 1.0 {
      step(share * share * (3.0 - 2.0 * share))
      share = (await Window.next_frame() - start) / F64(time.ms())
    }
  }

  step(1.0)
}

pub fn is_reduced() -> Bool { Window.matches_media("(prefers-reduced-motion: reduce)") }
