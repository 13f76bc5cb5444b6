import random
import ./rules/job { all_jobs }
import ./rules/load { random_load }
import ./rules/pose { Lever }
import ./rules/route { Obstacle }
import ./rules/shape { Point }
import ./rules/solid { Collision, Solid }

test "a part that a bridge caught is called too tall just when it's taller than the bridge" {
  var rng = random.new(6)
  for _ in 0..30 {
    load = random_load(edit rng)
    cargo = load.cargo()
    for Solid { part, .. } in cargo {
      corners = cargo.filter(solid => solid.part == part).flat_map(solid => solid.shape.corners)
      top = corners.map(corner => corner.y).max() else panic("a part has corners")
      for (clearance, start) in [(top - 1, "Get "), (top, "A hump lifted ")] {
        mishap = Mishap {
          obstacle: Obstacle { x: 0, hazard: :bridge(clearance) },
          cause: :struck(part, Point { x: 0, y: clearance }),
        }

        expect lesson(mishap, load).starts_with("{start}{name_of(part)} ")
      }
    }
  }
}

test "every message says which bucket it means" {
  hit = Collision { mover: :bucket, obstacle: :tool(:small_bucket) }
  expect explain(:blocked(hit))
    == "Bump! That would push the digger's bucket into the small bucket."
  expect explain(:at_limit(:bucket)) == "That's as far as the digger's bucket goes."

  var messages = [explain_swing(:blocked(hit))] + Lever.all.map(lever => explain(:at_limit(lever)))
  for job in all_jobs { messages.append(["{job.task()}", "{job.hint()}"]) }
  expect messages.filter(message => message.lower_ascii().contains("the bucket")) == []
}
