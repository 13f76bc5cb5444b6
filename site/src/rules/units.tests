import random
import ./helpers { made_with_buttons }
import ./job { all_jobs }
import ./load { random_load }

const farm_limits = AxleWeights { trailer: 9000, drive: 8000, front: 4500 }

fn in_pounds(trailer: Int, drive: Int, front: Int, limits: AxleWeights) -> List<Int> {
  figures = Unit.lb.axle_figures(AxleWeights { trailer, drive, front }, limits)
  Axle.all.map(axle => figures.on(axle))
}

expect [0, 1, 350, 650, 4500, 8200].map(kg => Unit.lb.figure(kg)) == [0, 2, 772, 1433, 9921, 18_078]
expect in_pounds(1800, 2908, 3492, farm_limits) == [3968, 6411, 7699]

test "an axle that carries exactly its limit never takes the odd pound" {
  // They're 16,314.19, 11,056.17 and 8,190.16 lb, and the total is 35,560.52.
  expect in_pounds(7400, 5015, 3715, AxleWeights { ..farm_limits, trailer: 7400 })
    == [16_314, 11_057, 8190]

  // They're 10,361.71, 16,975.57 and 8,379.76 lb, and the total is 35,717.05.
  expect in_pounds(4700, 7700, 3801, AxleWeights { ..farm_limits, drive: 7700 })
    == [10_361, 16_976, 8380]
}

test "the excess is the difference of two figures, even if that isn't its nearest pound" {
  // 9,004 kg is 19,850.40 lb, 9,000 kg is 19,841.58 and 4 kg is 8.82.
  expect Unit.lb.excess(9004, 9000) == 8
}

test "each axle has its nearest pound whenever those add up, and otherwise all but one do" {
  var rng = random.new(7)
  var moved = 0
  for _ in 0..2000 {
    kgs = [rng.between(1000, 13_000), rng.between(1000, 13_000), rng.between(3000, 4400)]
    nearest = kgs.map(kg => (F64(kg) * 2.20462).round().to_int_clamped())
    miss = (F64(kgs.sum()) * 2.20462).round().to_int_clamped() - nearest.sum()
    figures = in_pounds(kgs[0], kgs[1], kgs[2], farm_limits)
    expect [0, 1, 2].count(i => figures[i] != nearest[i]) == miss.abs()
    moved += miss.abs()
  }

  expect moved > 500
}

// The claims say less about two axles that have both reached their limits. No job has such a load,
// since its answer has room on all three, and weight that goes onto one end comes off the other.
test "only one axle at a time reaches its limit" {
  set_time_limit(120s)
  var rng = random.new(8)
  loads = List.filled_by(100, _ => random_load(edit rng))
  for job in all_jobs {
    limits = job.route().limits
    answer = made_with_buttons(job.answer()).axle_weights()
    expect Axle.all.all(axle => answer.on(axle) < limits.on(axle))
    for with_any_tools in loads {
      var load = copy with_any_tools
      for tool in load.spots.keys() {
        if not job.tools().has(tool) { load.unload(tool) }
      }

      weights = load.axle_weights()
      expect Axle.all.count(axle => weights.on(axle) >= limits.on(axle)) <= 1
    }
  }
}
