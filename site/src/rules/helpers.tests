import ./answer { Answer }
import ./load { Load, Refusal }
import ./placing
import ./pose { Lever, notches_per_degree }
import ./route { Route }
import ./tools { Spot, Tool }
import ./trip { Trip }

// Works a lever until it's at a setting, or something stops it.
pub fn work(edit load: Load, lever: Lever, setting: Int) -> Refusal? {
  while load.pose.setting(lever) != setting {
    if load.nudge(lever, setting > load.pose.setting(lever)) is some(refusal) { return refusal }
  }

  none
}

pub fn bend(edit load: Load, joint: Lever, degrees: Int) -> Refusal? {
  work(edit load, joint, degrees * notches_per_degree)
}

// The digger on the deck, this many centimeters from the tail, with its arm as it was parked.
pub fn aboard_at(drive: Int) -> Load {
  var load = Load()
  expect work(edit load, :drive, drive) is none
  load
}

// Curls the arm as tightly as it goes, and lowers the boom to an angle.
pub fn curl(edit load: Load, boom: Int) {
  expect bend(edit load, :bucket, -120) is none
  expect bend(edit load, :stick, -150) is none
  expect bend(edit load, :boom, boom) is none
}

pub fn drive_through(load: Load, route: Route) -> Trip {
  var trip = Trip(load, route)
  while not trip.is_over() { trip.advance() }
  trip
}

// The tests' quick way to an answer's marks, for a digger that's already at 300 on the deck and
// facing the right way. A lever that bumps into something gets there the second time round. A
// player goes by the order of the sliders instead, which show_me.tests tries.
pub const shortcut_from_deck: List<Lever> = [
  :bucket, :stick, :boom, :drive, :bucket, :stick, :boom, :drive,
]

// Copies an answer by the moves that the sliders and buttons make.
pub fn made_with_buttons(answer: Answer) -> Load {
  var load = aboard_at(300)
  if answer.pose.facing == :backward { expect load.turn() is none }
  for lever in shortcut_from_deck {
    expect (answer.pose.setting(lever) - lever.least) % lever.slider_step() == 0
    _ = work(edit load, lever, answer.pose.setting(lever))
  }

  for tool, wanted in answer.spots {
    var spot = put(edit load, tool, placing.first_spot(load, tool))
    if spot.is_upright != wanted.is_upright {
      spot = put(edit load, tool, placing.tipped_spot(load, tool))
    }

    is_right = spot.x < wanted.x
    while spot != wanted {
      spot = put(edit load, tool, placing.next_spot(load, tool, is_right))
    }
  }

  load
}

fn put(edit load: Load, tool: Tool, found: Spot?) -> Spot {
  spot = found else panic("the button found no room")
  expect load.stow(tool, spot) is none
  spot
}
