import random
import ./rules/load { random_load }
import ./rules/route { Obstacle }
import ./rules/shape { Point }
import ./rules/solid { Solid }

test "a part that a bridge caught is called too tall just when it's taller than the bridge" {
  var rng = random.new(6)
  for _ in 0..30 {
    load = random_load(edit rng)
    cargo = load.cargo()
    for Solid { part, .. } in cargo {
      corners = cargo.filter(solid => solid.part == part).flat_map(solid => solid.shape.corners)
      top = corners.map(corner => corner.y).max() else panic("a part has corners")
      for (clearance, start) in [(top - 1, "Get "), (top, "A hump lifted ")] {
        mishap = Mishap {
          obstacle: Obstacle { x: 0, hazard: :bridge(clearance) },
          cause: :struck(part, Point { x: 0, y: clearance }),
        }

        expect lesson(mishap, load).starts_with("{start}{name_of(part)} ")
      }
    }
  }
}
