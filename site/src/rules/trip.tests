import random
import ./helpers { aboard_at, bend, curl, drive_through, work }
import ./job { Job }
import ./load { random_load }
import ./pose { Lever }
import ./route { Hazard }
import ./scales { AxleWeights }
import ./shape { box }
import ./tools { Spot, Tool }

const no_limits = AxleWeights { trailer: 99_000, drive: 99_000, front: 99_000 }

// Unlike a job's road, this has no weight limits, and is always 50 m long.
fn test_track(hazards: [(Int, Hazard)]) -> Route {
  obstacles = hazards.map(((meters, hazard)) => Obstacle { x: meters * 1000, hazard })
  Route { obstacles, limits: no_limits, length: 50_000 }
}

fn mishap_on(load: Load, route: Route) -> Mishap {
  drive_through(load, route).mishap else panic("the trip arrived")
}

fn curled(drive: Int) -> Load {
  var load = aboard_at(drive)
  curl(edit load, 6)
  load
}

// The digger faces the tail, with its bucket hanging behind the trailer.
fn dangling(boom: Int) -> Load {
  var load = aboard_at(300)
  expect load.turn() is none
  expect bend(edit load, :stick, -50) is none
  expect bend(edit load, :bucket, -120) is none
  expect bend(edit load, :boom, boom) is none
  load
}

test "a load passes a bridge of its own height, and not one that's a millimeter lower" {
  load = each(aboard_at(200), curled(300), dangling(10))
  expect drive_through(load, test_track([(20, :bridge(load.height()))])).has_arrived()
  expect not drive_through(load, test_track([(20, :bridge(load.height() - 1))])).has_arrived()
}

test "the trip stops at the first bridge that's too low, however they're listed" {
  route = test_track([(40, :bridge(3000)), (30, :bridge(3145)), (20, :bridge(3200))])
  trip = drive_through(curled(300), route)

  // The cab's roof slopes from 3150 at x = 3440 to 3050 at x = 3560, so it's 3145 high at 3446. The
  // bridge begins at 28,300.
  expect trip.distance() == 24_840
  expect trip.mishap
    == Mishap { obstacle: route.obstacles[1], cause: :struck(:body, Point { x: 28_300, y: 3150 }) }
}

// A slow model: how far forward a shape reaches above a height, if it's that tall.
fn reach_above(shape: Shape, height: Int) -> F64? {
  var reaches = List<F64>()
  for (from, to) in shape.edges() {
    if from.y > height { reaches.push(F64(from.x)) }
    if (from.y > height) != (to.y > height) {
      reaches.push(F64(from.x) + F64((to.x - from.x) * (height - from.y)) / F64(to.y - from.y))
    }
  }

  reaches.max()
}

test "a bridge stops any load within one stride of the first piece that's too tall for it" {
  set_time_limit(120s)
  var rng = random.new(2)
  var caught = Set<Part>()
  for _ in 0..60 {
    load = random_load(edit rng)
    clearance = rng.between(2950, load.height() - 1)
    trip = drive_through(load, test_track([(16, :bridge(clearance))]))
    nose = load.cargo().filter_map(solid => reach_above(solid.shape, clearance)).max()
      else panic("the load is taller than the bridge")

    // The bridge begins at 14,300.
    expect 0.0 <= 14_300.0 - nose - F64(trip.distance()) < 20.0
    some(:struck(part, _)) = trip.mishap?.cause else panic("it wasn't struck")
    caught.add(part)
  }

  expect [Part.body, :boom, :stick, :bucket].all(part => caught.has(part))
}

test "a bridge catches each tool that stands on the step, and the truck itself" {
  tool = each(Tool.all)
  var load = Load()
  expect load.stow(tool, Spot { x: 7400, y: 1500, is_upright: true }) is none

  // The truck's cab is taller than the buckets, so this bridge begins behind it.
  top = 1500 + tool.height(true)
  behind_cab = Obstacle { x: 8000, hazard: :bridge(top - 1) }
  expect mishap_on(load, Route { ..test_track([]), obstacles: [behind_cab] }).cause
    is :struck(:tool(_), _)
  expect mishap_on(load, test_track([(20, :bridge(2949))])).cause is :struck(:truck, _)
}

test "a hump that's too tall for the trailer catches its underside" {
  mishap = mishap_on(curled(300), test_track([(20, :hump(750))]))
  expect mishap.cause is :struck(:trailer, _)
}

test "a hump is solid just where it raises the road" {
  hump = Obstacle { x: 20_000, hazard: :hump(400) }
  expect [18_100, 18_850, 19_600, 20_400, 21_150, 21_900].map(x => hump.rise(x))
    == [0, 200, 400, 400, 200, 0]
  for x in 18_200..21_800 by 50 {
    y = hump.rise(x)
    expect hump.shapes().any(shape => not are_apart(shape, box(x, y - 3, x + 1, y - 2)))
    expect hump.shapes().all(shape => are_apart(shape, box(x, y + 2, x + 1, y + 3)))
  }
}

test "a hump lifts the load into a bridge that it would clear on the flat" {
  route = test_track([(20, :bridge(3300)), (20, :hump(400))])
  expect drive_through(curled(150), test_track([(20, :bridge(3300))])).has_arrived()
  expect mishap_on(curled(150), route).obstacle.hazard == :bridge(3300)
}

// A slow model: whether the cargo touches an obstacle, looking at every millimeter of the road.
fn ever_touches(load: Load, route: Route, obstacle: Obstacle) -> Bool {
  (cargo, shapes) = (load.cargo(), obstacle.shapes())
  for distance in 0..=route.length {
    trailer = route.ride(distance).trailer
    for solid in cargo {
      placed = trailer.shape(solid.shape)
      if shapes.any(shape => not are_apart(placed, shape)) { return true }
    }
  }

  false
}

fn bridge_after_hump(gap: Int, clearance: Int) -> Route {
  hump = Obstacle { x: 14_000, hazard: :hump(300) }
  bridge = Obstacle { x: hump.x + gap, hazard: :bridge(clearance) }
  Route { obstacles: [hump, bridge], limits: no_limits, length: 25_000 }
}

test "near a hump, the lowest bridge that a load passes is the lowest that it never touches" {
  set_time_limit(120s)
  var rng = random.new(5)
  var tried = 0
  while tried < 12 {
    (load, gap) = (random_load(edit rng), rng.between(0, 3000))
    if not drive_through(load, bridge_after_hump(gap, 9000)).has_arrived() { continue }
    tried += 1

    clearances = List.filled_by(1024, i => load.height() - 400 + i)
    lowest = clearances[
      clearances.partition_point(clearance => {
        not drive_through(load, bridge_after_hump(gap, clearance)).has_arrived()
      })
    ]

    (passed, failed) = (bridge_after_hump(gap, lowest), bridge_after_hump(gap, lowest - 1))
    expect not ever_touches(load, passed, passed.obstacles[1])
    expect ever_touches(load, failed, failed.obstacles[1])
  }
}

test "a bucket that hangs low behind the trailer scrapes on a hump" {
  route = test_track([(20, :hump(400))])
  mishap = mishap_on(dangling(each(2, 6)), route)
  expect mishap.obstacle.hazard == :hump(400) and mishap.cause is :struck(:bucket | :stick, _)
  expect drive_through(dangling(20), route).has_arrived()
}

test "a very low bucket is tipped into the road, long before it comes to the hump" {
  :struck(part, at) =
    mishap_on(dangling(2), test_track([(20, :hump(400))])).cause else panic("it wasn't struck")
  expect part is :bucket | :stick
  expect at.y <= 0 and at.x < 10_000
}

test "a bucket that's stretched out at road level scrapes as soon as the truck begins to climb" {
  var load = aboard_at(150)
  expect load.turn() is none
  expect bend(edit load, :stick, -50) is none
  expect bend(edit load, :bucket, 10) is none
  expect bend(edit load, :boom, -10) is not none
  trip = drive_through(load, test_track([(28, :hump(400))]))
  expect trip.mishap?.cause is some(:struck(:bucket, _))

  // The front wheels meet the hump after 14.8 m, and are at its top 1.5 m later.
  expect 14_800 < trip.distance() < 16_300
}

test "a bucket that only grazes the beach's hump is stopped by it" {
  var load = aboard_at(300)
  expect load.turn() is none
  for (lever, setting) in [(Lever.drive, 515), (:stick, -284), (:bucket, -220), (:boom, 55)] {
    expect work(edit load, lever, setting) is none
  }

  // It touches for less than 2 cm of the road, as the trailer's wheel comes down.
  route = Job.beach.route()
  hump = route.obstacles[2]
  trailer = route.ride(60_583).trailer
  expect load.cargo().any(solid => not are_apart(trailer.shape(solid.shape), hump.shapes()[0]))
  expect mishap_on(load, route).obstacle == hump
}

test "a hump tips the cab into a bucket that's too close to it" {
  var load = aboard_at(300)
  expect work(edit load, :drive, 590) is not none
  expect drive_through(load, test_track([])).has_arrived()
  expect mishap_on(load, test_track([(20, :hump(300))])).cause is :bumped_cab(:bucket, _)
}

test "no load is ever carried through the road, or through the truck" {
  set_time_limit(120s)
  var rng = random.new(4)
  var arrivals = 0, stops = 0
  route = Route { ..test_track([(28, :hump(400))]), length: 38_000 }
  for load in List.filled_by(40, _ => random_load(edit rng)) + [dangling(2), dangling(6)] {
    trip = drive_through(load, route)
    if trip.has_arrived() { arrivals += 1 } else { stops += 1 }
    cargo = load.cargo()
    for distance in 0..=trip.distance() by 100 {
      ride = route.ride(distance)
      truck =
        [rig.chassis_shape, rig.coupling_shape, rig.cab_shape].map(shape => ride.truck.shape(shape))
      for solid in cargo {
        placed = ride.trailer.shape(solid.shape)
        expect placed.corners.all(corner => corner.y >= route.road_height(corner.x))
        expect truck.all(shape => are_apart(placed, shape))
      }
    }
  }

  expect arrivals > 10 and stops > 2
}

test "a weighbridge stops an overloaded axle short of its barrier" {
  load = curled(300)
  exact = Route { ..test_track([(30, :weighbridge)]), limits: load.axle_weights() }
  expect drive_through(load, exact).has_arrived()

  strict = Route { ..exact, limits: AxleWeights { ..exact.limits, drive: exact.limits.drive - 1 } }
  trip = drive_through(load, strict)
  expect trip.mishap?.cause == :too_heavy(:drive)
  expect trip.distance() + rig.front_x == 29_600
}

test "the wheels stay on the road over a hump, and the trailer stays hitched" {
  route = test_track([(20, :hump(400))])
  for distance in 0..25_000 by 100 {
    ride = route.ride(distance)
    for axle in Axle.all {
      frame = if axle == :trailer { ride.trailer } else { ride.truck }
      tire = frame.point(Point { x: axle.x, y: 0 })
      expect (tire.y - route.road_height(tire.x)).abs() <= 40
    }

    kingpin = Point { x: 8900, y: 1270 }
    expect ride.truck.point(kingpin) == ride.trailer.point(kingpin)
  }
}
