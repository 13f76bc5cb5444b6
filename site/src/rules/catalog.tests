import ./helpers { bend, drive_through, made_with_buttons }
import ./job { Job, all_jobs }
import ./load { Load }
import ./pose { Facing }
import ./rig
import ./route { Obstacle, Route }
import ./scales { Mass }
import ./tools { Tool }
import ./digger

fn jobs_called(label: Str) -> List<Job> { all_jobs.filter(job => job.label() == label) }

fn lowest_bridge_of(route: Route) -> Obstacle {
  lowest = route.lowest_bridge() else panic("it has no bridge")
  [bridge] = route.obstacles.filter(obstacle => obstacle.hazard == :bridge(lowest))[..]
    else panic("two bridges are the lowest")
  bridge
}

test "there are sixty jobs, and from the seventh the three kinds take turns" {
  expect all_jobs.map(job => job.number()) == List.filled_by(60, i => i + 1)
  for (label, first) in [("Squeeze", 7), ("Bumps", 8), ("Balance", 9)] {
    expect jobs_called(label).map(job => job.number()) == List.filled_by(18, i => first + 3 * i)
  }
}

test "no two jobs have the same tools and limits, the same road or the same task" {
  for i, job in all_jobs {
    for other in all_jobs[..i] {
      expect job.tools() != other.tools() or job.route().limits != other.route().limits
      expect job.route().obstacles != other.route().obstacles and job.task() != other.task()
    }
  }
}

test "a road has three to five obstacles, in order, with one weighbridge and a bridge" {
  route = Job.later(each(7..=60)).route()
  expect 3 <= route.obstacles.size <= 5 and route.limits.front == 4500
  expect route.obstacles == route.obstacles.sorted_by(obstacle => obstacle.x)
  expect route.obstacles.count(obstacle => obstacle.hazard == :weighbridge) == 1
  expect route.lowest_bridge() is not none
  for obstacle in route.obstacles {
    expect obstacle.hazard is :weighbridge | :bridge(3200..=4500) | :hump(200..=400)
  }
}

test "an answer has 50 to 200 kg to spare on two axles, and 5 cm under every bridge" {
  set_time_limit(120s)
  job = Job.later(each(7..=60))
  (load, route) = (made_with_buttons(job.answer()), job.route())
  expect 50 <= route.limits.trailer - load.axle_weights().trailer <= 200
  expect 50 <= route.limits.drive - load.axle_weights().drive <= 200

  obstacles = route.obstacles.map(obstacle => match obstacle.hazard {
    :bridge(clearance) => Obstacle { ..obstacle, hazard: :bridge(clearance - 50) }
    else => obstacle
  })

  expect drive_through(load, Route { ..route, obstacles }).has_arrived()
}

test "a Squeeze job has three or four tools" {
  expect each(jobs_called("Squeeze")).tools().size is 3 | 4
}

fn is_all_green(load: Load, route: Route) -> Bool {
  route.lowest_bridge() is some(lowest)
    and load.height() <= lowest
    and load.axle_weights().overloaded(route.limits) is none
}

test "a Bumps job has a hump under its lowest bridge, which stops a load that's all green" {
  set_time_limit(120s)
  job = each(jobs_called("Bumps"))
  (route, bridge) = (job.route(), lowest_bridge_of(job.route()))
  expect route.obstacles.any(obstacle => obstacle.x == bridge.x and obstacle.hazard is :hump(_))

  // This is the answer, with its boom as high as the yard allows.
  var load = made_with_buttons(job.answer())
  loop {
    var raised = copy load
    if bend(edit raised, :boom, load.pose.boom / 4 + 1) is not none { break }
    if not is_all_green(raised, route) { break }
    load = raised
  }

  expect is_all_green(load, route) and job.missing_from(load) is none
  expect drive_through(load, route).mishap?.obstacle == bridge
}

// The least that the usual fold can put on the trailer axle, and on the drive axle. The digger is
// tried at every centimeter, and each tool goes as far as it can, even if another is there.
fn least_with_usual_fold(tools: [Tool]) -> (Int, Int) {
  var on_trailer = Int.max_value(), on_drive = Int.max_value()
  for facing in Facing.all {
    for drive in 150..=590 {
      load = Load.posed(Answer(facing, drive, (6, -150, -120), []).pose) else continue
      var forward = load.towed_masses(), back = load.towed_masses()
      for tool in tools {
        spots = load.free_spots(tool, false) + load.free_spots(tool, true)
        middles = spots.map(spot => tool.middle(spot).x)
        forward.push(Mass { kg: tool.kg, x: middles.max() else panic("it fits nowhere") })
        back.push(Mass { kg: tool.kg, x: middles.min() else panic("it fits nowhere") })
      }

      on_trailer = min(on_trailer, scales.weigh(rig.truck_mass, forward).trailer)
      on_drive = min(on_drive, scales.weigh(rig.truck_mass, back).drive)
    }
  }

  (on_trailer, on_drive)
}

test "in a Balance job, the usual fold always overloads the axle that the task names" {
  set_time_limit(120s)
  job = each(jobs_called("Balance"))
  (on_trailer, on_drive) = least_with_usual_fold(job.tools())
  expect (on_trailer > job.route().limits.trailer) == job.task().contains("trailer axle")
  expect (on_drive > job.route().limits.drive) == job.task().contains("drive axle")
}

test "nine Balance jobs need the weight further forward, and the other nine further back" {
  for (axle, way) in [("trailer axle", "over the step"), ("drive axle", "past the tail")] {
    jobs = jobs_called("Balance").filter(job => job.task().contains(axle))
    expect jobs.size == 9 and jobs.all(job => job.hint().contains(way))
    for job in jobs {
      shapes = digger.solids(job.answer().pose).map(solid => solid.shape)
      expect shapes.any(shape => if axle == "drive axle" {
        shape.left < 0
      } else {
        shape.right > 7400
      })
    }
  }
}

test "each kind's task and hint describe its answer" {
  (number, task, hint) = each(
    (
      7,
      "The pigs want a muddy new puddle. Can you squeeze in all 3 tools?",
      "Face the truck, and park near the tail. Stand the rock breaker on the step.",
    ),
    (
      14,
      "The little ones want a giant sandpit. Mind the hump under the lowest bridge!",
      "A hump lifts the load, so keep well under the line. Turn round, and park in the middle.",
    ),
    (
      9,
      "The school is getting a swimming pool. Go easy on the trailer axle!",
      "Face the truck, and reach out over the step. Lay the small bucket behind the tracks.",
    ),
    (
      58,
      "The biggest skull yet has been found! Can you squeeze in all 4 tools?",
      "Turn round, and park near the step. Lay the rock breaker on the step.",
    ),
    (
      25,
      "The rain has flooded the pit. Can you squeeze in all 3 tools?",
      "Turn round, and park near the step. Lay the rock breaker in front of the tracks.",
    ),
  )

  expect (Job.later(number).task(), Job.later(number).hint()) == (task, hint)
}

// That's the length of the longest other message, which takes three lines on a phone.
test "no task or hint is longer than 92 letters" {
  expect all_jobs.flat_map(job => [job.task(), job.hint()]).filter(text => text.size > 92) == []
}
