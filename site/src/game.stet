// The levers, the tools and the trip. Every change to the load goes through the rules.
import ./frames
import ./rules/controls { Controls, Notice }
import ./rules/delivery { Delivery }
import ./rules/pose { Lever }
import ./rules/solid { Part }
import ./rules/tools { Spot, Tool }
import ./saving

pub var delivery = saving.opening
pub live job = @delivery.job
pub live route = @job.route()
pub live load = @delivery.load

var controls = Controls()
pub live notice = @controls.notice
pub live refusals = @controls.refusals
pub live is_working = not @controls.goals.is_empty()

pub live trip = @delivery.trip
pub live is_on_road = @trip is not none
pub live is_driving = @trip is some(trip) and not trip.is_over()
pub live has_arrived = @trip is some(trip) and trip.has_arrived()
pub live distance = @trip?.distance() else 0

// The parts to show in red.
pub live culprits: List<Part> = match (@trip?.mishap, @notice) {
  (some(mishap), _) | (_, some(:lesson(mishap))) => match mishap.cause {
    :struck(part, _) | :bumped_cab(part, _) => [part]
    :too_heavy(_) => []
  }
  (_, some(:refused(:blocked(hit)) | :cannot_swing(:blocked(hit)))) => [hit.mover, hit.obstacle]
  else => []
}

table notches_per_second(lever: Lever) -> F64 {
  :drive => 280.0
  else   => 180.0
}

pub fn aim_of(lever: Lever) -> Int { @controls.aim_of(@load, lever) }

pub fn aim(lever: Lever, setting: Int) {
  if not @is_on_road { @controls.aim(@load, lever, setting) }
}

pub fn carry_on(lever: Lever, setting: Int) {
  if not @is_on_road { @controls.carry_on(lever, setting) }
}

pub fn halt(lever: Lever) { @controls.halt(lever) }

task run_hydraulics {
  run while @is_working

  await frames.run(seconds => {
    for lever in @controls.goals.keys() {
      notches = (seconds * notches_per_second(lever)).ceil().to_int_clamped(1, 100)
      @controls.work(edit @delivery, lever, notches)
    }
  })
}

pub fn turn() {
  @controls.tell(@delivery.turn().map(refusal => Notice.cannot_swing(refusal)))
}

// Puts a tool in the spot that was found for it, if there was one.
pub fn stow(tool: Tool, found: Spot?) {
  spot = found else {
    @controls.tell(:no_room(tool))
    return
  }

  @controls.tell(@delivery.stow(tool, spot).map(refusal => Notice.refused(refusal)))
}

pub fn unload(tool: Tool) {
  @controls.tell(@delivery.unload(tool).map(refusal => Notice.refused(refusal)))
}

pub fn set_off() {
  @controls.tell(@delivery.set_off().map(missing => Notice.missing(missing)))
  if @is_on_road { @controls = Controls() }
}

// The load comes back just as it left, along with what went wrong.
pub fn return_to_yard() {
  @controls.tell((@trip?.mishap).map(mishap => Notice.lesson(mishap)))
  @delivery.return_to_yard()
}

task drive {
  run while @is_driving

  var odometer = 0.0
  await frames.run(seconds => {
    odometer += seconds * speed_at(@distance)
    @delivery.drive_until(odometer)
    if @has_arrived { saving.record_arrival() }
  })
}

// The truck pulls away and draws up gently. Its speed is in millimeters a second.
fn speed_at(position: Int) -> F64 {
  to_nearest_end = min(position, @route.length - position)
  F64(min(7500, 1500 + to_nearest_end))
}

// Only saving.stet calls this, since it has to know whenever the whole load is swapped.
pub fn begin_with(take fresh: Delivery) {
  @delivery = fresh
  @controls = Controls()
}

pub fn clear_notice() { @controls.tell(none) }

pub fn show_hint() { @controls.tell(:hint) }
