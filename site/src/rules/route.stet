// The road, what stands along it, and how the truck and the trailer ride over it. It's measured in
// the yard's own millimeters, so the trip begins with the trailer's tail at x = 0.
import ./frame { Frame }
import ./rig
import ./scales { Axle, AxleWeights, kingpin_x }
import ./shape { Point, Shape, box, polygon }

pub type Hazard = bridge(clearance: Int) | hump(height: Int) | weighbridge

// `x` is the middle of a bridge or a hump, and the barrier of a weighbridge.
pub data Obstacle { x: Int, hazard: Hazard }

// `length` is how far the truck has to drive.
pub data Route { obstacles: List<Obstacle>, limits: AxleWeights, length: Int }

// Each hazard comes with its distance in meters. The road goes on until the whole rig is past them.
pub fn road(trailer_limit: Int, drive_limit: Int, hazards: [(Int, Hazard)]) -> Route {
  obstacles = hazards.map(((meters, hazard)) => Obstacle { x: meters * 1000, hazard })
  Route {
    obstacles,
    limits: AxleWeights { trailer: trailer_limit, drive: drive_limit, front: 4500 },
    length: (obstacles.last()?.x else 0) + 10_000,
  }
}

pub const bridge_half_width = 1700
pub const bridge_thickness = 2000

pub const hump_half_width = 1900
pub const hump_half_top = 400

// No load reaches further behind the front of the truck than this.
const longest_rig = 20_000

// What a load mustn't touch. A hump includes the road before it, since the tail of the trailer dips
// toward that as the truck climbs.
pub fn Obstacle.shapes(self) -> List<Shape> {
  // A bridge is in the way from its clearance up, and nowhere lower.
  claim if @hazard is :bridge(clearance) {
    result.size == 1
      and result[0].corners == [
        Point { x: @x - 1700, y: clearance },
        Point { x: @x + 1700, y: clearance },
        Point { x: @x + 1700, y: clearance + 2000 },
        Point { x: @x - 1700, y: clearance + 2000 },
      ]
  }

  match @hazard {
    :bridge(clearance) => [
      box(@x - bridge_half_width, clearance, @x + bridge_half_width, clearance + bridge_thickness),
    ]
    :hump(height) => [mound(height).moved(@x, 0), box(@x - longest_rig, -1000, @x, 0)]
    :weighbridge => []
  }
}

pub fn mound(height: Int) -> Shape {
  polygon([
    (-hump_half_width, 0),
    (hump_half_width, 0),
    (hump_half_top, height),
    (-hump_half_top, height),
  ])
}

// How far this obstacle raises the road at x.
pub fn Obstacle.rise(self, x: Int) -> Int {
  :hump(height) = @hazard else return 0
  slope_width = hump_half_width - hump_half_top
  height * (hump_half_width - (x - @x).abs()).clamp(0, slope_width) / slope_width
}

pub fn Route.road_height(self, x: Int) -> Int {
  @obstacles.map(obstacle => obstacle.rise(x)).max() else 0
}

pub fn Route.lowest_bridge(self) -> Int? {
  @obstacles
    .filter_map(obstacle => if obstacle.hazard is :bridge(clearance) { clearance } else { none })
    .min()
}

// Where the truck and the trailer are on the road.
pub data Ride { truck: Frame, trailer: Frame }

// Each wheel stays on the road, and the trailer stays on the kingpin.
pub fn Route.ride(self, distance: Int) -> Ride {
  truck = Frame.pivoted(
    Point { x: Axle.drive.x, y: 0 },
    @under(:drive, distance),
    Frame.along(@under(:drive, distance), @under(:front, distance)).degrees,
  )

  kingpin = Point { x: kingpin_x, y: rig.kingpin_height }
  hitch = truck.point(kingpin)
  below_hitch = Point { x: hitch.x, y: hitch.y - kingpin.y }
  lean = Frame.along(@under(:trailer, distance), below_hitch).degrees
  Ride { truck, trailer: Frame.pivoted(kingpin, hitch, lean) }
}

fn Route.under(self, axle: Axle, distance: Int) -> Point {
  Point { x: axle.x + distance, y: @road_height(axle.x + distance) }
}
