// Timing for whatever moves.

// A hidden tab gets no frames, so a long gap counts as a short one.
const longest_frame_ms = 200.0

pub fn is_reduced() -> Bool { Window.matches_media("(prefers-reduced-motion: reduce)") }

pub type FrameClock { last_frame: F64 }

pub fn start() -> FrameClock { FrameClock { last_frame: await Window.next_frame() } }

// Waits for the next frame, and returns the seconds since the one before.
pub fn FrameClock.tick(edit self) -> F64 {
  now = await Window.next_frame()
  min(now - replace(edit @last_frame, now), longest_frame_ms) / 1000.0
}
