// Times the browser's frames, so that things move at the same speed on any screen.

// A hidden tab gets no frames, so a long gap counts as a short one.
const longest_gap_ms = 100.0

pub type Frames { last_ms: F64 }

pub fn Frames.start() -> Frames { Frames { last_ms: await Window.next_frame() } }

// Waits for a frame, and returns the seconds since the one before.
pub fn Frames.next(edit self) -> F64 {
  now = await Window.next_frame()
  min(now - replace(edit @last_ms, now), longest_gap_ms) / 1000.0
}
