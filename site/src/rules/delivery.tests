import random
import ./load { random_load }

const on_deck = Spot { x: 0, y: 900 }

// The farm's load is aboard, with its arm still up.
fn ready() -> Delivery {
  var delivery = Delivery(:farm)
  while delivery.load.pose.drive < 300 { expect delivery.nudge(:drive, true) is none }
  expect delivery.set_off() == :tool(:small_bucket) and delivery.trip is none
  expect delivery.stow(:small_bucket, on_deck) is none
  delivery
}

type Change = nudge | turn | stow | unload

fn make(edit delivery: Delivery, change: Change) -> Refusal? {
  match change {
    :nudge => delivery.nudge(:boom, true)
    :turn => delivery.turn()
    :stow => delivery.stow(:small_bucket, Spot { ..on_deck, x: 100 })
    :unload => delivery.unload(:small_bucket)
  }
}

test "a change is refused from setting off until the truck is back, and is then made" {
  (change, distance) = (each(Change.all), each(0.0, 2000.0, 60_000.0))
  var delivery = ready()
  load = copy delivery.load
  expect delivery.set_off() is none
  delivery.drive_until(distance)
  expect (delivery.trip?.mishap is not none) == (distance == 60_000.0)

  before = copy delivery
  expect make(edit delivery, change) == :on_road
  expect delivery.set_off() is none and delivery == before

  delivery.return_to_yard()
  expect make(edit delivery, change) is none and delivery.load != load
}

test "any load comes back from being saved just as it was" {
  var rng = random.new(7)
  for _ in 0..100 {
    delivery = Delivery { job: :dinosaur, load: random_load(edit rng) }
    saved = json.decode<Layout>(json.encode(delivery.layout(0)))
    expect Delivery.resume(:dinosaur, saved) == delivery
  }
}

test "a saved tool that has no place aboard is left in the yard" {
  (tool, x) = each(
    (Tool.small_bucket, 2100),  // It's inside the big bucket.
    (Tool.small_bucket, Int.max_value()),
    (Tool.drill, 4000),  // The beach has no drill.
  )

  spots = Map.of([(Tool.big_bucket, 2000), (tool, x)], at => (at.0, Spot { ..on_deck, x: at.1 }))
  expect Delivery.resume(:beach, Layout { spots }).load.spots.keys() == [:big_bucket]
}

test "whatever was saved, nothing is put anywhere but where it was saved" (
  job: Job,
  saved: Layout,
) {
  load = Delivery.resume(job, saved).load
  expect load == Load() or load.pose == saved.pose
  expect load.spots.all((tool, spot) => saved.spots.get(tool) == spot)
}
