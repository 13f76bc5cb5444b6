import ./answer { lying, upright, usual_fold }
import ./helpers { aboard_at, drive_through, made_with_buttons }
import ./tools { Spot }

// A job's tools are read off its answer, so changing an answer mustn't add or drop one by accident.
test "each of the first six jobs has its own tools" {
  expect first_jobs.map(job => job.tools().map(tool => tool.name).join(" ")) == [
    "small_bucket",
    "big_bucket small_bucket",
    "big_bucket small_bucket drill",
    "big_bucket breaker",
    "big_bucket breaker drill",
    "big_bucket small_bucket breaker drill",
  ]
}

// answer.tests makes each answer, and drives it.
test "each of the first six jobs has an answer with the usual fold" {
  pose = each(first_jobs).answer().pose
  expect (pose.boom, pose.stick, pose.bucket) == (6 * 4, -150 * 4, -120 * 4)
}

test "a load needn't be the one that Show me draws" {
  (job, other) = each(
    (Job.farm, Answer(:forward, 300, usual_fold, [lying(:small_bucket, 0)])),
    (
      Job.quarry,
      Answer(:backward, 590, usual_fold, [upright(:big_bucket, 8150), upright(:breaker, 7500)]),
    ),
    (
      Job.mountain,
      Answer(:backward, 510, usual_fold, [
        lying(:big_bucket, 7800), upright(:breaker, 6600), lying(:drill, 0),
      ]),
    ),
    (
      Job.dinosaur,
      Answer(:forward, 150, usual_fold, [
        upright(:big_bucket, 5650), lying(:small_bucket, 3200), upright(:breaker, 6700),
        lying(:drill, 7500),
      ]),
    ),
  )

  load = made_with_buttons(other)
  expect other != job.answer() and load.pose == other.pose and load.spots == other.spots
  expect job.missing_from(load) is none
  expect drive_through(load, job.route()).mishap == none
}

test "no job can be done with the arm left as it was parked" {
  job = each(all_jobs)
  expect aboard_at(300).height() > (job.route().lowest_bridge() else panic("it has no bridge"))
}

test "every route has a weighbridge, and ends with the longest load past everything" {
  route = each(all_jobs).route()
  expect route.obstacles.count(obstacle => obstacle.hazard == :weighbridge) == 1

  // The arm reaches 7.8 m from the middle of the tracks, which are at least 1.5 m along the deck.
  tail = route.length + 1500 - 7800
  expect route.obstacles.all(obstacle => obstacle.shapes().all(shape => shape.right < tail))
}

test "the truck waits for the digger, and then for each tool" {
  expect Job.beach.missing_from(aboard_at(149)) == :digger
  var load = aboard_at(150)
  expect Job.beach.missing_from(load) == :tool(:big_bucket)
  expect load.stow(:big_bucket, Spot { x: 3000, y: 900 }) is none
  expect Job.beach.missing_from(load) == :tool(:small_bucket)
}
