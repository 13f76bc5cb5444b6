// How the weight of everything is shared between the three axles. Weights are whole kilograms.

// Positions are in millimeters from the tail of the trailer, which rests on its own axle and on the
// truck's kingpin.
pub table Axle | label: Str     | x: Int {
  trailer      | "Trailer axle" | 1300
  drive        | "Drive axle"   | 8700
  front        | "Front axle"   | 11300
}

pub const kingpin_x = 8900

pub data Mass { kg: Int, x: Int }

// A weight for each axle. It serves for what they carry, and for the most that they may.
pub data AxleWeights { trailer: Int, drive: Int, front: Int }

pub fn AxleWeights.on(self, axle: Axle) -> Int {
  match axle {
    :trailer => @trailer
    :drive => @drive
    :front => @front
  }
}

// The axle nearest the front that carries more than its limit.
pub fn AxleWeights.overloaded(self, limits: AxleWeights) -> Axle? {
  claim (result is none)
    == (@trailer <= limits.trailer and @drive <= limits.drive and @front <= limits.front)
  claim if result is some(axle) { @on(axle) > limits.on(axle) }

  if @front > limits.front { return :front }
  if @drive > limits.drive { return :drive }
  if @trailer > limits.trailer { return :trailer }
  none
}

pub fn total_kg(masses: [Mass]) -> Int { masses.sum(mass => mass.kg) }

// The law of the lever, for a beam on two supports. Only the front share is rounded, and the rear
// takes the rest, so no kilogram is lost or made up.
fn share(masses: [Mass], rear_x: Int, front_x: Int) -> (Int, Int) {
  require rear_x < front_x
  claim result.0 + result.1 == total_kg(masses)

  // The front share is within half a kilogram of the exact one.
  spec error = result.1 * (front_x - rear_x) - moment_about(rear_x, masses)
  claim rear_x - front_x <= 2 * error <= front_x - rear_x

  span = front_x - rear_x
  front = (2 * moment_about(rear_x, masses) + span).floor_div(2 * span)
  (total_kg(masses) - front, front)
}

fn moment_about(x: Int, masses: [Mass]) -> Int { masses.sum(mass => mass.kg * (mass.x - x)) }

// The trailer rests on its axle at 1.3 m, and on the kingpin at 8.9 m. The truck carries that, and
// rests on its axles at 8.7 m and 11.3 m.
pub spec fn is_balanced(weights: AxleWeights, truck: Mass, towed: [Mass]) -> Bool {
  on_kingpin = total_kg(towed) - weights.trailer
  towed_moment = towed.sum(mass => mass.kg * (mass.x - 1300))
  truck_moment = truck.kg * (truck.x - 8700) + on_kingpin * (8900 - 8700)
  holds_up(on_kingpin, 8900 - 1300, towed_moment)
    and holds_up(weights.front, 11_300 - 8700, truck_moment)
}

// Whether a force at the end of a lever matches a moment, to within half a kilogram.
spec fn holds_up(kg: Int, length: Int, moment: Int) -> Bool {
  2 * (kg * length - moment).abs() <= length
}

// `towed` is the trailer and all that's on it.
pub fn weigh(truck: Mass, towed: [Mass]) -> AxleWeights {
  claim result.trailer + result.drive + result.front == truck.kg + total_kg(towed)
  claim is_balanced(result, truck, towed)

  (trailer, kingpin) = share(towed, Axle.trailer.x, kingpin_x)
  (drive, front) = share([truck, Mass { kg: kingpin, x: kingpin_x }], Axle.drive.x, Axle.front.x)
  AxleWeights { trailer, drive, front }
}
