const no_truck = Mass { kg: 0, x: 0 }

test "a weight over the trailer's axle stays on it" {
  expect weigh(no_truck, [Mass { kg: 900, x: 1300 }])
    == AxleWeights { trailer: 900, drive: 0, front: 0 }
}

test "a weight halfway to the kingpin is halved, and the truck's half is split 12 to 1" {
  expect weigh(no_truck, [Mass { kg: 2600, x: 5100 }])
    == AxleWeights { trailer: 1300, drive: 1200, front: 100 }
}

test "a weight behind the trailer's axle lifts the truck" {
  truck = Mass { kg: 4000, x: 10000 }
  expect weigh(truck, [Mass { kg: 1300, x: 540 }])
    == AxleWeights { trailer: 1430, drive: 1880, front: 1990 }
}

test "an axle may carry exactly its limit" {
  limits = AxleWeights { trailer: 70, drive: 60, front: 50 }
  expect limits.overloaded(limits) is none
  expect AxleWeights { ..limits, trailer: 71 }.overloaded(limits) == :trailer
  expect AxleWeights { ..limits, trailer: 71, drive: 61 }.overloaded(limits) == :drive
}

test "the axles balance the load, to within rounding" (cargo: List<(u16, i16)>) {
  towed = cargo.map(((kg, x)) => Mass { kg, x })
  weights = weigh(no_truck, towed)
  held_up = Axle.all.sum(axle => weights.on(axle) * axle.x)
  pressing_down = towed.sum(mass => mass.kg * mass.x)

  // Half a kilogram may be misplaced along the trailer, and half a kilogram along the truck.
  expect (held_up - pressing_down).abs() <= (7600 + 2600) / 2
}
