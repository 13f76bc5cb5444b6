// The state of the game. Every change to the load goes through the rules.
import ./rules/job { Job }
import ./rules/load { Load, Refusal }
import ./rules/pose { Lever }
import ./rules/tools { Spot, Tool }

// Something to tell the player, until they next change the load.
pub type Notice = refused(Refusal) | cannot_swing(Refusal) | no_room(Tool)

pub var job = Job.farm
pub live route = @job.route()
pub var load = Load()
pub var notice: Notice? = none

// The setting that each moving lever is heading for.
pub var goals = Map<Lever, Int>()

table notches_per_second(lever: Lever) -> F64 {
  :drive => 280.0
  else   => 180.0
}

// Where a lever is heading, or else where it is.
pub fn aim_of(lever: Lever) -> Int { @goals.get(lever) else @load.pose.setting(lever) }

// A goal may be one notch past the limit, so that pushing on it gets an answer.
pub fn aim(lever: Lever, setting: Int) {
  @goals[lever] = setting.clamp(lever.least - 1, lever.most + 1)
}

pub fn halt(lever: Lever) { _ = @goals.swap_remove(lever) }

task run_hydraulics {
  run while not @goals.is_empty()

  var last_frame = await Window.next_frame()
  loop {
    now = await Window.next_frame()

    // A hidden tab gets no frames, so a long gap counts as a short one.
    seconds = min(now - last_frame, 100.0) / 1000.0
    last_frame = now
    for lever in @goals.keys() {
      work(lever, (seconds * notches_per_second(lever)).ceil().to_int_clamped(1, 100))
    }
  }
}

fn work(lever: Lever, most_notches: Int) {
  gap = aim_of(lever) - @load.pose.setting(lever)
  for _ in 0..min(gap.abs(), most_notches) {
    if @load.nudge(lever, gap > 0) is some(refusal) {
      halt(lever)
      @notice = :refused(refusal)
      return
    }

    @notice = none
  }

  if gap.abs() <= most_notches { halt(lever) }
}

pub fn turn() {
  @notice = @load.turn().map(refusal => Notice.cannot_swing(refusal))
}

// Puts a tool in the spot that was found for it, if there was one.
pub fn stow(tool: Tool, found: Spot?) {
  spot = found else {
    @notice = :no_room(tool)
    return
  }

  @notice = @load.stow(tool, spot).map(refusal => Notice.refused(refusal))
}

pub fn unload(tool: Tool) {
  @load.unload(tool)
  @notice = none
}
