import random
import ./helpers { drive_through, made_with_buttons }
import ./job { all_jobs }
import ./load { Load }

test "every job's answer can be made with the sliders and buttons, and arrives" {
  set_time_limit(120s)
  job = each(all_jobs)
  load = made_with_buttons(job.answer())
  expect load.pose == job.answer().pose and load.spots == job.answer().spots
  expect job.missing_from(load) is none and load.spots.size == job.tools().size
  expect drive_through(load, job.route()).has_arrived()
}

// Every load whose outlines would all be green. The answer's tools have to fit around each pose.
pub fn copies_of(answer: Answer) -> List<Load> {
  var poses: List<Pose> = [answer.pose]
  for lever in Lever.all {
    poses = poses
      .flat_map(pose => List.filled_by(7, i => pose.moved(lever, pose.setting(lever) + i - 3)))
      .filter_map(pose => pose)
      .filter(pose => answer.has_digger_at(pose))
  }

  var loads = poses.filter_map(pose => Load.posed(pose))
  for edit load in loads {
    for tool, spot in answer.spots { expect load.stow(tool, spot) is none }
  }

  loads
}

test "every copy of an answer is all green in the yard, and one that's picked at random arrives" {
  set_time_limit(120s)
  job = each(all_jobs)
  (copies, route) = (copies_of(job.answer()), job.route())
  for load in copies {
    expect job.missing_from(load) is none
      and route.lowest_bridge() is some(lowest)
      and load.height() <= lowest
    expect load.axle_weights().overloaded(route.limits) is none
  }

  var rng = random.new(job.number())
  expect drive_through(rng.choice(copies) else panic("there are copies"), route).has_arrived()
}

test "wherever a lever has stopped, whole steps take it to just one setting that's on the mark" {
  lever = each(Lever.all)
  answer = Answer(:forward, 300, (20, -100, -50), [])
  for start in lever.least..lever.least + lever.slider_step() {
    var hits = 0
    for setting in start..=lever.most by lever.slider_step() {
      pose = answer.pose.moved(lever, setting) else panic("it's in range")
      if answer.has_digger_at(pose) { hits += 1 }
    }

    expect hits == 1
  }

  expect not answer.has_digger_at(answer.pose.turned())
}
