// The clock that everything moves by.

// Calls `show` on each frame, with a share that rises from 0 to 1. For someone who would rather
// not see things move, it pauses and then jumps to the end.
pub fn animate(milliseconds: F64, show: fn(F64)) {
  if Window.matches_media("(prefers-reduced-motion: reduce)") {
    await sleep(400ms)
    show(1.0)
    return
  }

  var last_frame = await Window.next_frame(), elapsed = 0.0
  while elapsed < milliseconds {
    now = await Window.next_frame()

    // A hidden tab gets no frames, so a long gap counts as a short one.
    elapsed += min(now - last_frame, 250.0)
    last_frame = now
    show(min(elapsed / milliseconds, 1.0))
  }
}

// Makes a share start and end gently.
pub fn eased(share: F64) -> F64 { share * share * (3.0 - 2.0 * share) }
