// The truck and its trailer, standing in the yard. The trailer's tail is at x = 0, the ground is at
// y = 0, and the truck faces right.
import ./scales { Axle, Mass, kingpin_x }
import ./shape { Shape, box, polygon }
import ./solid { Solid }

pub const truck_mass = Mass { kg: 5200, x: 10400 }
pub const trailer_mass = Mass { kg: 3000, x: 4340 }

// A level stretch of the trailer that things can stand on.
pub data Shelf { left: Int, right: Int, height: Int }

pub const deck = Shelf { left: 0, right: 7400, height: 900 }

// The raised front of the trailer, over the coupling.
pub const step = Shelf { left: 7400, right: 9400, height: 1500 }

pub const shelves = [deck, step]

pub const ramp_length = 3000
pub const front_x = 12100
pub const kingpin_height = 1270

pub table wheel_radius(axle: Axle) -> Int {
  :trailer => 360
  else     => 480
}

pub const trailer_shapes: List<Shape> = [
  box(deck.left, 740, deck.right, deck.height),
  polygon([(2200, 500), (7400, 500), (7400, 740), (1900, 740)]),
  polygon([(7400, 500), (7600, 500), (7900, 1270), (7900, step.height), (step.left, step.height)]),
  box(7900, 1270, step.right, step.height),
]

pub const chassis_shape = box(8150, 560, 10000, 920)

pub const coupling_shape = box(kingpin_x - 300, 920, kingpin_x + 300, kingpin_height)

pub const cab_shape = polygon([
  (10000, 560),
  (front_x, 560),
  (front_x, 1800),
  (11800, 2800),
  (11600, 2950),
  (10000, 2950),
])

pub const ramp_shape = polygon([(-ramp_length, 0), (0, 0), (0, deck.height)])

pub const truck_solids: List<Solid> = [
  Solid { part: :truck, shape: chassis_shape },
  Solid { part: :truck, shape: cab_shape },
]

pub const trailer_solids = trailer_shapes.map(shape => Solid { part: :trailer, shape })

// What's always in the yard. The truck's own wheels are tucked away where nothing can reach them.
pub const yard_solids: List<Solid> = truck_solids + trailer_solids + [
  Solid { part: :ground, shape: box(-20_000, -5000, 20_000, 0) },
  Solid { part: :truck, shape: coupling_shape },
  Solid { part: :wheel, shape: trailer_wheel() },
]

fn trailer_wheel() -> Shape {
  radius = wheel_radius(:trailer)
  box(Axle.trailer.x - radius, 0, Axle.trailer.x + radius, 2 * radius)
}

// The height of the ground, the ramp or the deck.
pub fn floor_height(x: Int) -> Int {
  (x.clamp(-ramp_length, 0) + ramp_length) * deck.height / ramp_length
}

expect [-4000, -3000, -1000, 0, 5000].map(floor_height) == [0, 0, 600, 900, 900]
