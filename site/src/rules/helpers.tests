import ./load { Load, Refusal }
import ./pose { Lever, notches_per_degree }
import ./route { Route }
import ./trip { Trip }

// Works a lever until it's at a setting, or something stops it.
pub fn work(edit load: Load, lever: Lever, setting: Int) -> Refusal? {
  while load.pose.setting(lever) != setting {
    if load.nudge(lever, setting > load.pose.setting(lever)) is some(refusal) { return refusal }
  }

  none
}

pub fn bend(edit load: Load, joint: Lever, degrees: Int) -> Refusal? {
  work(edit load, joint, degrees * notches_per_degree)
}

// The digger on the deck, this many centimeters from the tail, with its arm as it was parked.
pub fn aboard_at(drive: Int) -> Load {
  var load = Load()
  expect work(edit load, :drive, drive) is none
  load
}

// Curls the arm as tightly as it goes, and lowers the boom to an angle.
pub fn curl(edit load: Load, boom: Int) {
  expect bend(edit load, :bucket, -120) is none
  expect bend(edit load, :stick, -150) is none
  expect bend(edit load, :boom, boom) is none
}

pub fn drive_through(load: Load, route: Route) -> Trip {
  var trip = Trip(load, route)
  while not trip.is_over() { trip.advance() }
  trip
}
