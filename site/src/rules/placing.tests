import random
import ./helpers { aboard_at, curl }
import ./load { random_load }

// The tracks stand from 600 to 3600.
fn with_breaker_at(spot: Spot) -> Load {
  var load = aboard_at(210)
  expect load.stow(:breaker, spot) is none
  load
}

test "the first spot is lying at the front of the step" {
  expect first_spot(Load(), :drill) == Spot { x: 7500, y: 1500 }
}

test "a tool slides five centimeters, and hops over what's in its way" {
  load = with_breaker_at(Spot { x: 3600, y: 900, is_upright: true })
  expect next_spot(load, :breaker, true)?.x == 3650
  expect next_spot(load, :breaker, false)?.x == 50
}

test "a tool slides the last five centimeters to the end, and no further" {
  expect next_spot(with_breaker_at(Spot { x: 50, y: 900, is_upright: true }), :breaker, false)?.x
    == 0
  expect next_spot(with_breaker_at(Spot { x: 0, y: 900, is_upright: true }), :breaker, false)
    is none
}

test "a tapped tool is tipped where it stands, unless there's no room nearby" {
  expect tipped_spot_nearby(with_breaker_at(Spot { x: 4000, y: 900 }), :breaker)
    == Spot { x: 4600, y: 900, is_upright: true }
  expect tipped_spot_nearby(with_breaker_at(Spot { x: 0, y: 900, is_upright: true }), :breaker)
    is none
}

test "a dropped tool lands below, stands up in a narrow gap, and misses if it's far off" {
  var load = aboard_at(210)
  curl(edit load, 6)
  expect landing(load, :breaker, 8500, false) == Spot { x: 7650, y: 1500 }
  expect landing(load, :breaker, 300, false) == Spot { x: 50, y: 900, is_upright: true }
  expect landing(load, :breaker, -2000, false) is none
}

// Every spot that a tool can be taken to by its row's buttons.
fn spots_by_buttons(load: Load, tool: Tool) -> Set<Spot> {
  var reached = Set<Spot>(), to_try = [first_spot(load, tool)].filter_map(spot => spot)
  while to_try.pop() is some(spot) {
    if reached.has(spot) { continue }
    reached.add(spot)
    var moved = copy load
    expect moved.stow(tool, spot) is none
    nexts = [next_spot(moved, tool, false), next_spot(moved, tool, true), tipped_spot(moved, tool)]
    to_try.extend(nexts.filter_map(next => next))
  }

  reached
}

test "the buttons can take a tool to every spot where it fits" {
  set_time_limit(120s)
  var rng = random.new(8)
  for _ in 0..10 {
    load = random_load(edit rng)
    for tool in Tool.all {
      reached = spots_by_buttons(load, tool)
      free = load.free_spots(tool, false) + load.free_spots(tool, true)
      expect free.filter(spot => not reached.has(spot)) == []
    }
  }
}
