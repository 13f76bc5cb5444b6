// Drives every load whose outlines would all be green down its job's road. That's too many trips
// for the gate, which tries one for each job. Run it after changing an answer or the rules:
//
//     stet build slow/every_copy.stet && tmp/every_copy
import parallel
import /site/src/rules/job { Job, all_jobs }
import /site/src/rules/load { Load }
import /site/src/rules/pose { Lever, Pose }
import /site/src/rules/trip { Trip }

fn green_poses(job: Job) -> List<Pose> {
  answer = job.answer()
  var poses: List<Pose> = [answer.pose]
  for lever in Lever.all {
    poses = poses
      .flat_map(pose => List.filled_by(7, i => pose.moved(lever, pose.setting(lever) + i - 3)))
      .filter_map(pose => pose)
      .filter(pose => answer.has_digger_at(pose))
  }

  poses
}

fn arrives(job: Job, take load: Load) -> Bool {
  for tool, spot in job.answer().spots {
    if load.stow(tool, spot) is not none { return false }
  }

  var trip = Trip(load, job.route())
  while not trip.is_over() { trip.advance() }
  trip.has_arrived()
}

fn main() -> u8 {
  var failures = 0
  for job in all_jobs {
    loads = green_poses(job).filter_map(pose => Load.posed(pose))
    arrivals = parallel.map(loads, load => arrives(job, load)).count(has_arrived => has_arrived)
    Console.print("Job {job.number()}: {arrivals} of {loads.size} arrive")
    failures += loads.size - arrivals
  }

  if failures == 0 { 0 } else { 1 }
}
