import ./helpers { aboard_at, bend, curl, drive_through, work }
import ./route { Hazard }
import ./scales { AxleWeights }

const no_limits = AxleWeights { trailer: 99_000, drive: 99_000, front: 99_000 }

fn road(hazards: [(Int, Hazard)]) -> Route {
  obstacles = hazards.map(((meters, hazard)) => Obstacle { x: meters * 1000, hazard })
  Route { obstacles, limits: no_limits, length: 50_000 }
}

fn mishap_on(load: Load, route: Route) -> Mishap {
  drive_through(load, route).mishap else panic("the trip arrived")
}

fn curled(drive: Int) -> Load {
  var load = aboard_at(drive)
  curl(edit load, 6)
  load
}

// The digger faces the tail, with its bucket hanging behind the trailer.
fn dangling(boom: Int) -> Load {
  var load = aboard_at(300)
  expect load.turn() is none
  expect bend(edit load, :stick, -50) is none
  expect bend(edit load, :bucket, -120) is none
  expect bend(edit load, :boom, boom) is none
  load
}

test "a load passes a bridge of its own height, and not one that's a millimeter lower" {
  load = each(aboard_at(200), curled(300), dangling(10))
  expect drive_through(load, road([(20, :bridge(load.height()))])).has_arrived()
  expect not drive_through(load, road([(20, :bridge(load.height() - 1))])).has_arrived()
}

test "the trip stops at the first bridge that's too low, however they're listed" {
  route = road([(40, :bridge(3000)), (30, :bridge(3145)), (20, :bridge(3200))])
  trip = drive_through(curled(300), route)

  // The cab's roof slopes from 3150 at x = 3440 to 3050 at x = 3560, so it's 3145 high at 3446. The
  // bridge begins at 28,300.
  expect trip.distance() == 24_840
  expect trip.mishap
    == Mishap { obstacle: route.obstacles[1], cause: :struck(:body, Point { x: 28_300, y: 3150 }) }
}

test "a hump lifts the load into a bridge that it would clear on the flat" {
  route = road([(20, :bridge(3300)), (20, :hump(400))])
  expect drive_through(curled(150), road([(20, :bridge(3300))])).has_arrived()
  expect mishap_on(curled(150), route).obstacle.hazard == :bridge(3300)
}

test "a bucket that hangs low behind the trailer scrapes on a hump" {
  route = road([(20, :hump(400))])
  mishap = mishap_on(dangling(each(2, 6)), route)
  expect mishap.obstacle.hazard == :hump(400) and mishap.cause is :struck(:bucket | :stick, _)
  expect drive_through(dangling(20), route).has_arrived()
}

test "a very low bucket is tipped into the road, long before it comes to the hump" {
  :struck(part, at) =
    mishap_on(dangling(2), road([(20, :hump(400))])).cause else panic("it wasn't struck")
  expect part is :bucket | :stick
  expect at.y <= 0 and at.x < 10_000
}

test "a hump tips the cab into a bucket that's too close to it" {
  var load = aboard_at(300)
  expect work(edit load, :drive, 590) is not none
  expect drive_through(load, road([])).has_arrived()
  expect mishap_on(load, road([(20, :hump(300))])).cause is :bumped_cab(:bucket, _)
}

test "a weighbridge stops an overloaded axle short of its barrier" {
  load = curled(300)
  exact = Route { ..road([(30, :weighbridge)]), limits: load.axle_weights() }
  expect drive_through(load, exact).has_arrived()

  strict = Route { ..exact, limits: AxleWeights { ..exact.limits, drive: exact.limits.drive - 1 } }
  trip = drive_through(load, strict)
  expect trip.mishap?.cause == :too_heavy(:drive)
  expect trip.distance() + rig.front_x == 29_600
}

test "the wheels stay on the road over a hump, and the trailer stays hitched" {
  route = road([(20, :hump(400))])
  for distance in 0..25_000 by 100 {
    ride = route.ride(distance)
    for axle in Axle.all {
      frame = if axle == :trailer { ride.trailer } else { ride.truck }
      tire = frame.point(Point { x: axle.x, y: 0 })
      expect (tire.y - route.road_height(tire.x)).abs() <= 40
    }

    kingpin = Point { x: 8900, y: 1270 }
    expect ride.truck.point(kingpin) == ride.trailer.point(kingpin)
  }
}
