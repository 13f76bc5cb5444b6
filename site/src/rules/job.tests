import ./helpers { aboard_at, curl, drive_through, work }
import ./tools { Spot }

data Plan { drive: Int, is_turned: Bool = false, spots: List<(Tool, Spot)> }

fn on_deck(x: Int, is_upright: Bool = false) -> Spot { Spot { x, y: 900, is_upright } }

fn on_neck(x: Int, is_upright: Bool = false) -> Spot { Spot { x, y: 1500, is_upright } }

// Makes the load by the same moves that a player has, in a keyboard's whole degrees and 5 cm steps.
fn follow(plan: Plan) -> Load {
  expect plan.drive % 5 == 0
  var load = aboard_at(300)
  if plan.is_turned { expect load.turn() is none }
  expect work(edit load, :drive, if plan.is_turned { 500 } else { 200 }) is none
  curl(edit load, 6)
  expect work(edit load, :drive, plan.drive) is none
  for (tool, spot) in plan.spots {
    expect load.free_spots(tool, spot.is_upright).has(spot)
    expect load.stow(tool, spot) is none
  }

  load
}

fn solution(job: Job) -> Plan {
  match job {
    :farm => Plan { drive: 300, spots: [(:small_bucket, on_deck(0))] }
    :beach => Plan {
      drive: 350,
      spots: [(:big_bucket, on_neck(8300, true)), (:small_bucket, on_deck(850))],
    }
    :school => Plan {
      drive: 350,
      spots: [
        (:big_bucket, on_deck(1000, true)), (:small_bucket, on_deck(5150)),
        (:drill, on_neck(8750, true)),
      ],
    }
    :quarry => Plan {
      drive: 590,
      is_turned: true,
      spots: [(:big_bucket, on_neck(8150, true)), (:breaker, on_neck(7500, true))],
    }
    :mountain => Plan {
      drive: 510,
      is_turned: true,
      spots: [(:big_bucket, on_neck(7800)), (:breaker, on_deck(6600, true)), (:drill, on_deck(0))],
    }
    :dinosaur => Plan {
      drive: 150,
      spots: [
        (:big_bucket, on_deck(5650, true)), (:small_bucket, on_deck(3200)),
        (:breaker, on_deck(6700, true)), (:drill, on_neck(7500)),
      ],
    }
    :later(_) => panic("a later job has only its answer")
  }
}

test "each of the first six jobs can be done with the usual fold" {
  job = each(first_jobs)
  load = follow(solution(job))
  expect job.missing_from(load) is none
  expect drive_through(load, job.route()).mishap == none
}

test "no job can be done with the arm left as it was parked" {
  job = each(all_jobs)
  expect aboard_at(300).height() > (job.route().lowest_bridge() else panic("it has no bridge"))
}

test "every route has a weighbridge, and ends with the longest load past everything" {
  route = each(all_jobs).route()
  expect route.obstacles.count(obstacle => obstacle.hazard == :weighbridge) == 1

  // The arm reaches 7.8 m from the middle of the tracks, which are at least 1.5 m along the deck.
  tail = route.length + 1500 - 7800
  expect route.obstacles.all(obstacle => obstacle.shapes().all(shape => shape.right < tail))
}

test "the truck waits for the digger, and then for each tool" {
  expect Job.beach.missing_from(aboard_at(149)) == :digger
  var load = aboard_at(150)
  expect Job.beach.missing_from(load) == :tool(:big_bucket)
  expect load.stow(:big_bucket, on_deck(3000)) is none
  expect Job.beach.missing_from(load) == :tool(:small_bucket)
}
