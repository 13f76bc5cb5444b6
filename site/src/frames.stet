// Runs `advance` at every frame, with the seconds since the last one, until its task is stopped. A
// hidden tab gets no frames, so a long gap counts as a short one.
pub fn run(advance: fn(F64)) {
  var last_frame = await Window.next_frame()
  loop {
    now = await Window.next_frame()
    advance(min(now - last_frame, 100.0) / 1000.0)
    last_frame = now
  }
}
