// Waits for a frame, and gives its time and the seconds since the last one. A hidden tab gets no
// frames, so a long gap counts as a short one.
pub fn next(last_frame: F64) -> (F64, F64) {
  now = await Window.next_frame()
  (now, min(now - last_frame, 100.0) / 1000.0)
}
