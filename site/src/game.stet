// The state of the game. Every change to the load goes through the rules.
import ./frames
import ./progress
import ./rules/delivery { Delivery }
import ./rules/job { Job, Missing }
import ./rules/load { Refusal }
import ./rules/pose { Lever }
import ./rules/solid { Part }
import ./rules/tools { Spot, Tool }
import ./rules/trip { Mishap }

// Something to tell the player, until they next change the load.
pub type Notice =
  | refused(Refusal)
  | cannot_swing(Refusal)
  | no_room(Tool)
  | missing(Missing)
  | lesson(Mishap)
  | hint

var in_hand = as_it_was_left(progress.first_to_do else Job.farm)
pub live job = @in_hand.job
pub live route = @job.route()
pub live load = @in_hand.load
pub var notice: Notice? = none

// Goes up whenever the whole load is swapped, for another job's or for an empty one.
pub var loads_begun = 0

pub live trip = @in_hand.trip
pub live is_on_road = @trip is not none
pub live is_driving = @trip is some(trip) and not trip.is_over()
pub live has_arrived = @trip is some(trip) and trip.has_arrived()
pub live distance = @trip?.distance() else 0

// The parts to show in red.
pub live culprits: List<Part> = match (@trip?.mishap, @notice) {
  (some(mishap), _) | (_, some(:lesson(mishap))) => match mishap.cause {
    :struck(part, _) | :bumped_cab(part, _) => [part]
    :too_heavy(_) => []
  }
  (_, some(:refused(:blocked(hit)) | :cannot_swing(:blocked(hit)))) => [hit.mover, hit.obstacle]
  else => []
}

// The setting that each moving lever is heading for.
pub var goals = Map<Lever, Int>()

table notches_per_second(lever: Lever) -> F64 {
  :drive => 280.0
  else   => 180.0
}

// Where a lever is heading, or else where it is.
pub fn aim_of(lever: Lever) -> Int { @goals.get(lever) else @load.pose.setting(lever) }

// A goal may be one notch past the limit, so that pushing on it gets an answer.
pub fn aim(lever: Lever, setting: Int) {
  if @is_on_road { return }
  @goals[lever] = setting.clamp(lever.least - 1, lever.most + 1)
}

pub fn halt(lever: Lever) { _ = @goals.swap_remove(lever) }

task run_hydraulics {
  run while not @goals.is_empty()

  var last_frame = await Window.next_frame()
  loop {
    (now, seconds) = await frames.next(last_frame)
    last_frame = now
    for lever in @goals.keys() {
      work(lever, (seconds * notches_per_second(lever)).ceil().to_int_clamped(1, 100))
    }
  }
}

fn work(lever: Lever, most_notches: Int) {
  gap = aim_of(lever) - @load.pose.setting(lever)
  for _ in 0..min(gap.abs(), most_notches) {
    if @in_hand.nudge(lever, gap > 0) is some(refusal) {
      halt(lever)
      @notice = :refused(refusal)
      return
    }

    @notice = none
  }

  if gap.abs() <= most_notches { halt(lever) }
}

pub fn turn() {
  @notice = @in_hand.turn().map(refusal => Notice.cannot_swing(refusal))
}

// Puts a tool in the spot that was found for it, if there was one.
pub fn stow(tool: Tool, found: Spot?) {
  spot = found else {
    @notice = :no_room(tool)
    return
  }

  @notice = @in_hand.stow(tool, spot).map(refusal => Notice.refused(refusal))
}

pub fn unload(tool: Tool) {
  @notice = @in_hand.unload(tool).map(refusal => Notice.refused(refusal))
}

pub fn set_off() {
  @notice = @in_hand.set_off().map(missing => Notice.missing(missing))
  if @is_on_road { @goals.clear() }
}

// The load comes back just as it left, along with what went wrong.
pub fn return_to_yard() {
  @notice = (@trip?.mishap).map(mishap => Notice.lesson(mishap))
  @in_hand.return_to_yard()
}

task drive {
  run while @is_driving

  var last_frame = await Window.next_frame()
  var odometer = 0.0
  loop {
    (now, seconds) = await frames.next(last_frame)
    last_frame = now
    odometer += seconds * speed_at(@distance)
    @in_hand.drive_until(odometer)
    if @has_arrived { progress.record(@job) }
  }
}

// The truck pulls away and draws up gently. Its speed is in millimeters a second.
fn speed_at(position: Int) -> F64 {
  to_nearest_end = min(position, @route.length - position)
  F64(min(7500, 1500 + to_nearest_end))
}

pub fn choose(next: Job) {
  if next != @job { begin_with(as_it_was_left(next)) }
}

fn as_it_was_left(job: Job) -> Delivery { Delivery.resume(job, progress.layout_of(job)) }

task keep_load {
  restart on @load

  progress.keep(@job, @in_hand.layout())
}

pub fn start_over() { begin_with(Delivery(@job)) }

fn begin_with(take fresh: Delivery) {
  @in_hand = fresh
  @loads_begun += 1
  @goals.clear()
  @notice = none
}

pub fn show_hint() { @notice = :hint }
