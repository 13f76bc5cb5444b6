// A job with its load, which is either in the yard or on a trip. They're kept in one record so that
// no handler, however it's written, can make the load that's drawn differ from the one that's
// judged.
import json { Json }
import ./digger
import ./job { Job, Missing }
import ./load { Load, Refusal }
import ./pose { Lever, Pose, parked }
import ./tools { Spot, Tool }
import ./trip { Trip }

// There's a trip from when the truck sets off until it's back in the yard.
pub type Delivery {
  pub readonly job: Job,
  pub readonly load: Load,
  pub readonly trip: Trip? = none,
}
  // Only the job's own tools are drawn, so no others are ever aboard.
  claim every tool, _ in @load.spots { @job.tools().has(tool) }

  // A trip judges this very load, on this job's route.
  claim if @trip is some(trip) { identical(trip.load, @load) and trip.route == @job.route() }

  // Nothing is left behind.
  claim if @trip is not none {
    digger.is_aboard(@load.pose) and every tool in @job.tools() { @load.spots.has(tool) }
  }

pub fn Delivery.new(job: Job) -> Delivery { Delivery { job, load: Load() } }

// A load as it's saved. Anything may have been saved, so it has none of a load's guarantees.
// `round` is the one that it belongs to, as Stars counts them. A load that was saved before there
// were rounds has none.
pub data Layout { pose: Pose = parked, spots: Map<Tool, Spot> = Map(), round: Int? = none }
pub Layout is Json

pub fn Delivery.layout(self, round: Int) -> Layout {
  Layout { pose: @load.pose, spots: @load.spots, round }
}

// Builds a saved load again by the rules. A tool that they refuse is left in the yard, and if the
// digger has no room then everything is.
pub fn Delivery.resume(job: Job, layout: Layout) -> Delivery {
  load = Load.posed(layout.pose) else return Delivery(job)
  var delivery = Delivery { job, load }
  for tool, spot in layout.spots {
    if job.tools().has(tool) { _ = delivery.stow(tool, spot) }
  }

  delivery
}

pub fn Delivery.nudge(edit self, lever: Lever, is_up: Bool) -> Refusal? {
  if @trip is not none { return :on_road }
  @load.nudge(lever, is_up)
}

pub fn Delivery.turn(edit self) -> Refusal? {
  if @trip is not none { return :on_road }
  @load.turn()
}

pub fn Delivery.stow(edit self, tool: Tool, spot: Spot) -> Refusal? {
  require @job.tools().has(tool)

  if @trip is not none { return :on_road }
  @load.stow(tool, spot)
}

pub fn Delivery.unload(edit self, tool: Tool) -> Refusal? {
  if @trip is not none { return :on_road }
  @load.unload(tool)
  none
}

// Starts a trip, unless one has begun already or something is missing.
pub fn Delivery.set_off(edit self) -> Missing? {
  claim result == @job.missing_from(@load) and (result is none) == (@trip is not none)
  claim identical(@load, old @load) and @job == old @job
  claim if old @trip is not none { identical(self, old self) }

  if @job.missing_from(@load) is some(missing) { return missing }
  if @trip is none { @trip = Trip(@load, @job.route()) }
  none
}

pub fn Delivery.drive_until(edit self, distance: F64) {
  if edit @trip is some(trip) {
    while not trip.is_over() and F64(trip.distance()) < distance { trip.advance() }
  }
}

pub fn Delivery.return_to_yard(edit self) {
  claim @trip is none and identical(@load, old @load) and @job == old @job

  @trip = none
}
