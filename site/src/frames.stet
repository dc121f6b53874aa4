// Waits for the next frame, and returns the seconds since the one at `last`. A hidden tab gets no
// frames, so a long gap counts as a short one, and the game waits for the player to come back.
pub fn next_tick(edit last: F64) -> F64 {
  now = await Window.next_frame()
  seconds = min(now - last, 250.0) / 1000.0
  last = now
  seconds
}

pub fn prefers_stillness() -> Bool { Window.matches_media("(prefers-reduced-motion: reduce)") }
