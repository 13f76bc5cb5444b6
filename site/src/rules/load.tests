import random
import ./frame { nearest }
import ./helpers { aboard_at, bend, work }
import ./scales { Axle }
import ./shape { box }

fn blocked(mover: Part, obstacle: Part) -> Refusal? { :blocked(Collision { mover, obstacle }) }

fn bucket_of(load: Load) -> Shape { load.cargo().filter(solid => solid.part == :bucket)[0].shape }

fn random_setting(edit rng: random.Rng, joint: Lever) -> Int {
  joint.least + rng.below(joint.most - joint.least + 1)
}

// The digger is aboard, in any pose that it has room for, with each tool that found a spot.
pub fn random_load(edit rng: random.Rng) -> Load {
  loop {
    pose = Pose {
      drive: 150 + rng.below(441),
      boom: random_setting(edit rng, :boom),
      stick: random_setting(edit rng, :stick),
      bucket: random_setting(edit rng, :bucket),
      facing: if rng.below(2) == 0 { :forward } else { :backward },
    }

    if first_collision(all_solids(pose, Map())) is not none { continue }
    var load = Load { pose, spots: Map() }
    for tool in Tool.all {
      spot = rng.choice(load.free_spots(tool, rng.below(2) == 0)) else continue
      expect load.stow(tool, spot) is none
    }

    return load
  }
}

test "the digger drives aboard, until its arm meets the truck" {
  var load = Load()
  expect work(edit load, :drive, 590) == blocked(:bucket, :truck)
  expect 9990 < bucket_of(load).right <= 10_000
}

test "a joint stops at its limit" {
  var load = Load()
  expect bend(edit load, :boom, 90) == :at_limit(:boom)
  expect load.pose.degrees(:boom) == 60.0
}

test "each joint goes to both of its limits, and no further" {
  (joint, least, most) =
    each((Lever.boom, -10, 60), (Lever.stick, -150, -50), (Lever.bucket, -120, 10))
  var load = aboard_at(150)
  expect load.turn() is none
  expect bend(edit load, :bucket, -120) is none
  if joint == :boom { expect bend(edit load, :stick, -150) is none }
  for (goal, limit) in [(180, most), (-180, least)] {
    expect bend(edit load, joint, goal) == :at_limit(joint)
    expect load.pose.degrees(joint) == F64(limit)
  }
}

test "the bucket stops on the deck, and doesn't go through it" {
  var load = aboard_at(150)
  expect bend(edit load, :boom, -10) == blocked(:bucket, :trailer)
  expect 900 <= bucket_of(load).bottom < 930
}

test "a bucket that's hooked under the tail stops at the trailer's wheel" {
  var load = aboard_at(150)
  expect load.turn() is none
  expect bend(edit load, :bucket, -20) is none
  expect bend(edit load, :stick, -145) is none
  expect bend(edit load, :boom, -8) is none
  expect work(edit load, :drive, 590) == blocked(:bucket, :wheel)

  // The wheel's middle is at 1300, and its radius is 360.
  expect 930 < bucket_of(load).right <= 940
}

test "the bucket stops on the ground behind the trailer, and on the ramp" {
  var behind = aboard_at(150)
  expect behind.turn() is none
  expect bend(edit behind, :boom, -10) == blocked(:bucket, :ground)
  expect 0 <= bucket_of(behind).bottom < 30

  var over_ramp = Load()
  expect bend(edit over_ramp, :stick, -110) is none
  expect bend(edit over_ramp, :boom, -10) == blocked(:bucket, :ramp)
}

test "the ground stops the bucket at the very back of the yard" {
  var load = Load()
  expect load.turn() is none
  expect bend(edit load, :bucket, 10) is none
  expect bend(edit load, :stick, -50) is none
  expect bend(edit load, :boom, -10) == blocked(:bucket, :ground)
  expect bucket_of(load).right < -10_000 and 0 <= bucket_of(load).bottom < 30
}

test "the truck's wheels aren't solid, and no load can reach them" {
  var rng = random.new(3)
  for _ in 0..300 {
    load = random_load(edit rng)
    for axle in [Axle.drive, :front] {
      radius = rig.wheel_radius(axle)
      wheel = box(axle.x - radius, 0, axle.x + radius, 2 * radius)
      expect load.cargo().all(solid => are_apart(solid.shape, wheel))
    }
  }
}

test "a tool on the deck stops the tracks" {
  var load = Load()
  expect load.stow(:breaker, Spot { x: 4000, y: 900 }) is none
  expect work(edit load, :drive, 400) == blocked(:tracks, :tool(:breaker))
  expect load.pose.drive == 250
  load.unload(:breaker)
  expect work(edit load, :drive, 400) is none
}

test "a tool needs a free spot with the trailer under all of it" {
  var load = aboard_at(200)
  expect load.stow(:drill, Spot { x: 3000, y: 900 }) == blocked(:tracks, :tool(:drill))
  expect load.stow(:drill, Spot { x: 4000, y: 1000 }) == :unsupported
  expect load.stow(:drill, Spot { x: 7550, y: 1500 }) == :unsupported
  expect load.stow(:drill, Spot { x: 7500, y: 1500 }) is none
}

test "a tool that's too long for a gap fits it upright" {
  load = aboard_at(210)
  expect load.free_spots(:breaker, false).all(spot => spot.x >= 3500)
  expect load.free_spots(:breaker, true).filter(spot => spot.x < 3000).map(spot => spot.x)
    == [0, 50]
}

test "the digger can't turn on the ramp, or swing its arm through a tool" {
  var on_ramp = aboard_at(-100)
  expect on_ramp.turn() == :on_ramp

  var load = aboard_at(300)
  expect load.stow(:drill, Spot { x: 500, y: 900, is_upright: true }) is none
  expect load.turn() == blocked(:bucket, :tool(:drill))
  load.unload(:drill)
  expect load.turn() is none
  expect load.pose.facing == :backward
}

test "the arm can't swing through the trailer" {
  // The bucket hangs behind the tail, lower than the deck.
  var load = aboard_at(150)
  expect load.turn() is none
  expect bend(edit load, :bucket, -25) is none
  expect bend(edit load, :boom, 25) is none
  expect load.turn() == blocked(:bucket, :trailer)
}

// A slow model: turns the digger half a degree at a time, and lists what its upper parts meet.
fn met_while_turning(load: Load) -> Set<Part> {
  upper = digger.solids(load.pose).filter(solid => solid.part != :tracks)
  others = all_solids(load.pose, load.spots).filter(solid => not upper.has(solid))
  var met = Set<Part>()
  for half_degrees in 0..=360 {
    scale = (F64(half_degrees) / 2.0).to_radians().cos()
    for piece in upper {
      seen = Shape(piece.shape.corners.map(corner => {
        Point { ..corner, x: load.pose.x() + nearest(F64(corner.x - load.pose.x()) * scale) }
      }))

      for other in others {
        if not are_apart(seen, other.shape) { met.add(other.part) }
      }
    }
  }

  met
}

test "turning is refused just when a turn by half degrees meets something" {
  set_time_limit(120s)
  var rng = random.new(1)
  var blamed = Set<Part>(), turns = 0
  for _ in 0..200 {
    var load = random_load(edit rng)
    met = met_while_turning(load)
    match load.turn() {
      none => {
        expect met.is_empty()
        turns += 1
      }
      some(:blocked(hit)) => {
        expect met.has(hit.obstacle)
        blamed.add(hit.obstacle)
      }
      else => panic("the digger is on the level")
    }
  }

  expect turns > 20
  expect [Part.trailer, :truck, :tracks, :tool(:drill)].all(part => blamed.has(part))
}

test "the empty rig's axles carry what was worked out by hand" {
  // The trailer puts 3000 × 3040 / 7600 = 1200 kg on the kingpin. The front axle takes
  // (5200 × 1700 + 1200 × 200) / 2600 = 3492.3 kg.
  expect Load().axle_weights() == AxleWeights { trailer: 1800, drive: 2908, front: 3492 }
  expect Load().total_kg() == 8200
}

test "a loaded rig's axles carry what was worked out by hand, facing either way" {
  // The boom is at 30° to the ground, the stick at -30° and the bucket at -90°. From the middle of
  // the tracks, the boom's weight is at 1050 + 1800 cos 30° - 400 sin 30° = 2409, the stick's at
  // 4168 + 800 cos 30° + 50 sin 30° = 4886, and the bucket's at 5987 + 200 = 6187.
  pose = Pose { drive: 200, boom: 30 * 4, stick: -60 * 4, bucket: -60 * 4 }
  spots = Map.of([(Tool.breaker, Spot { x: 7400, y: 1500 })], entry => entry)

  // With the body at -500, the digger's moment about that middle is 9,580,500. About the trailer's
  // axle, the rest is 8000 × 700 + 3000 × 3040 + 900 × 6950 = 20,975,000. So the kingpin, 7600 from
  // there, takes 4020.5 kg of the 11,900, or 1499.3 when the digger faces the tail.
  expect Load { pose, spots }.axle_weights()
    == AxleWeights { trailer: 7880, drive: 5511, front: 3709 }
  expect Load { pose: pose.turned(), spots }.axle_weights()
    == AxleWeights { trailer: 10_401, drive: 3184, front: 3515 }
}

test "each tool weighs what it should, at its middle" {
  (tool, kg, length, thickness) = each(
    (Tool.big_bucket, 650, 1300, 900),
    (Tool.small_bucket, 350, 950, 620),
    (Tool.breaker, 900, 1700, 520),
    (Tool.drill, 450, 1900, 460),
  )

  is_upright = each(false, true)
  var load = Load()
  expect load.stow(tool, Spot { x: 4000, y: 900, is_upright }) is none
  expect load.towed_masses().last()
    == Mass { kg, x: 4000 + (if is_upright { thickness } else { length }) / 2 }
}

test "stretching the arm lowers the load, and moves weight the way that it points" {
  before = aboard_at(200)
  var after = copy before
  expect bend(edit after, :stick, -50) is none
  expect bend(edit after, :boom, 25) is none
  expect after.height() < before.height() - 500
  expect after.axle_weights().trailer < before.axle_weights().trailer - 250
  expect after.total_kg() == 16_200 and before.total_kg() == 16_200
}

type Move =
  | pull(Lever, is_up: Bool, notches: u8)
  | turn
  | stow(Tool, Bool, choice: u8)
  | unload(Tool)

test "whatever is done, every free spot is usable and no axle leaves the ground" (
  moves: List<Move>,
) {
  set_time_limit(120s)
  var load = aboard_at(150)
  for move in moves[..min(moves.size, 8)] {
    match move {
      :pull(lever, is_up, notches) => for _ in 0..notches { _ = load.nudge(lever, is_up) }
      :turn => _ = load.turn()
      :stow(tool, is_upright, choice) => {
        spots = load.free_spots(tool, is_upright)
        if not spots.is_empty() { expect load.stow(tool, spots[choice % spots.size]) is none }
      }
      :unload(tool) => load.unload(tool)
    }

    expect Axle.all.all(axle => load.axle_weights().on(axle) > 0)
  }
}

test "stowing or unloading one tool leaves the others where they were" {
  spots: List<(Tool, Spot)> = [
    (:big_bucket, Spot { x: 2000, y: 900 }),
    (:small_bucket, Spot { x: 3300, y: 900 }),
    (:breaker, Spot { x: 5700, y: 900 }),
    (:drill, Spot { x: 7400, y: 1500 }),
  ]
  var load = Load()
  for (tool, spot) in spots { expect load.stow(tool, spot) is none }
  gone = each(Tool.all)
  for _ in 0..2 {
    load.unload(gone)
    expect load.spots == Map.of(spots.filter(((tool, _)) => tool != gone), entry => entry)
  }
}

test "a tool can't be put inside another, but can move into its own old place" {
  var load = Load()
  expect load.stow(:breaker, Spot { x: 4000, y: 900 }) is none
  expect load.stow(:drill, Spot { x: 2700, y: 900 }) == blocked(:tool(:drill), :tool(:breaker))
  expect load.stow(:breaker, Spot { x: 4050, y: 900 }) is none
  expect load.spots.values() == [Spot { x: 4050, y: 900 }]
}
