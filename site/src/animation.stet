// Calls `paint` on each frame with a progress that runs from 0 to exactly 1. Someone who has asked
// for less motion gets only the last frame.
pub fn animate(milliseconds: F64, paint: fn(F64)) {
  if not Window.matches_media("(prefers-reduced-motion: reduce)") {
    paint(0.0)
    start = await Window.next_frame()
    loop {
      now = await Window.next_frame()
      if now - start >= milliseconds { break }
      paint((now - start) / milliseconds)
    }
  }

  paint(1.0)
}
