// The figures that are shown for weights, in kilograms or in pounds. They're only for reading,
// since every other rule goes by kilograms.
import json { Json }
import ./scales { Axle, AxleWeights }

pub type Unit = kg | lb
pub Unit is Json

// Exact weights are counted in parts of a unit, so that they're whole numbers too.
const parts_per_unit = 100_000

table Unit.parts_per_kg(self) -> Int {
  :kg => parts_per_unit
  :lb => 220_462
}

// Whether a figure is less than a pound from the exact one. A kilogram is 2.20462 pounds.
spec fn stands_for(figure: Int, unit: Unit, kg: Int) -> Bool {
  if unit == :kg { figure == kg } else { (100_000 * figure - 220_462 * kg).abs() < 100_000 }
}

spec fn nearest(unit: Unit, kg: Int) -> Int {
  if unit == :kg { kg } else { (220_462 * kg + 50_000).floor_div(100_000) }
}

// The figure for a total, a limit or a tool.
pub fn Unit.figure(self, kg: Int) -> Int {
  claim result == nearest(self, kg) and stands_for(result, self, kg)

  (kg * @parts_per_kg() + parts_per_unit / 2).floor_div(parts_per_unit)
}

// How far a weight is over its limit, as someone would work it out from their two figures.
pub fn Unit.excess(self, kg: Int, limit_kg: Int) -> Int {
  claim result == nearest(self, kg) - nearest(self, limit_kg)
  claim stands_for(result, self, kg - limit_kg) and (result > 0) == (kg > limit_kg)

  @figure(kg) - @figure(limit_kg)
}

// The figures for the three axles. Rounded one by one, they could miss the total by a pound. So
// the axle with the least to spare is rounded as its limit is, and the other two share what's left.
pub fn Unit.axle_figures(self, weights: AxleWeights, limits: AxleWeights) -> AxleWeights {
  claim result.trailer + result.drive + result.front
    == nearest(self, weights.trailer + weights.drive + weights.front)
  claim every axle: Axle { stands_for(result.on(axle), self, weights.on(axle)) }

  // An axle that's too heavy never looks as if it weren't, and nor does one with room look full.
  claim every axle: Axle {
    if weights.on(axle) > limits.on(axle) { result.on(axle) > nearest(self, limits.on(axle)) }
  }

  claim every axle: Axle {
    if weights.on(axle) < limits.on(axle) { result.on(axle) < nearest(self, limits.on(axle)) }
  }

  // If just one axle has reached its limit, it reads as its limit plus its `excess`, if any.
  claim every axle: Axle {
    if every other: Axle { (weights.on(other) >= limits.on(other)) == (other == axle) } {
      result.on(axle) == nearest(self, weights.on(axle))
    }
  }

  total = @figure(weights.trailer + weights.drive + weights.front)
  tightest =
    Axle.all.min_by(axle => limits.on(axle) - weights.on(axle)) else panic("there are axles")
  own = @figure(weights.on(tightest))
  match tightest {
    :trailer => {
      (drive, front) = @split(total - own, weights.drive, weights.front)
      AxleWeights { trailer: own, drive, front }
    }
    :drive => {
      (trailer, front) = @split(total - own, weights.trailer, weights.front)
      AxleWeights { trailer, drive: own, front }
    }
    :front => {
      (trailer, drive) = @split(total - own, weights.trailer, weights.drive)
      AxleWeights { trailer, drive, front: own }
    }
  }
}

// Two figures with a given sum, whose difference is as near as it can be to the weights' own.
fn Unit.split(self, sum: Int, first_kg: Int, second_kg: Int) -> (Int, Int) {
  twice_first = sum * parts_per_unit + (first_kg - second_kg) * @parts_per_kg()
  first = (twice_first + parts_per_unit).floor_div(2 * parts_per_unit)
  (first, sum - first)
}
