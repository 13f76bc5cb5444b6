// Drives a load along a route a stride at a time, until it arrives or something stops it.
import ./load { Load }
import ./rig
import ./route { Obstacle, Ride, Route, hump_half_width }
import ./scales { Axle }
import ./shape { Point, Shape, are_apart, meeting_point }
import ./solid { Part, Solid }

// The truck moves this many millimeters at a time.
pub const stride_length = 20

// A hump can tip the truck so far that its cab leans into the load.
pub type Cause = too_heavy(Axle) | struck(Part, at: Point) | bumped_cab(Part, at: Point)

pub data Mishap { obstacle: Obstacle, cause: Cause }

pub type Trip {
  pub readonly load: Load,
  pub readonly route: Route,
  pub readonly strides: Size = 0,
  pub readonly mishap: Mishap? = none,
}
  // Nothing went wrong at any stride so far, so no obstacle has been missed.
  claim every stride in 1..=@strides { mishap_at(@load, @route, stride * stride_length) is none }

  // A hump lifts and drops the load, so there nothing went wrong between the strides either.
  claim every distance in 1..=@strides * stride_length {
    if is_on_hump(@route, distance) { mishap_at(@load, @route, distance) is none }
  }

  // A trip only stops for what would go wrong during its very next stride.
  claim if @mishap is not none {
    any distance in @strides * stride_length + 1..=(@strides + 1) * stride_length {
      @mishap == mishap_at(@load, @route, distance)
    }
  }

  // An overloaded truck never gets its nose past a weighbridge's barrier.
  claim every obstacle in @route.obstacles {
    if obstacle.hazard == :weighbridge
        and 0 < @strides
        and obstacle.x <= rig.front_x + @strides * stride_length {
      @load.axle_weights().overloaded(@route.limits) is none
    }
  }

  // A trip that was stopped never counts as having arrived.
  claim @mishap is none or @strides * stride_length < @route.length

pub fn Trip.new(take load: Load, take route: Route) -> Trip {
  claim identical(result.load, old load) and identical(result.route, old route)
  claim result.strides == 0 and result.mishap is none

  Trip { load, route }
}

pub fn Trip.distance(self) -> Int { @strides * stride_length }

pub fn Trip.has_arrived(self) -> Bool {
  claim result == (@strides * 20 >= @route.length and @mishap is none)

  @distance() >= @route.length
}

pub fn Trip.is_over(self) -> Bool {
  claim result == (@strides * 20 >= @route.length or @mishap is not none)

  @has_arrived() or @mishap is not none
}

pub fn Trip.has_passed(self, obstacle: Obstacle) -> Bool {
  // The tail and all of the cargo are past its far end, which is at most 1.9 m from its middle.
  claim if result {
    @distance() > obstacle.x + 1900 and every solid in @load.cargo() {
      every corner in solid.shape.corners { @distance() + corner.x > obstacle.x + 1900 }
    }
  }

  far_end = obstacle.x + hump_half_width - @distance()
  far_end < rig.deck.left and @load.cargo().all(solid => far_end < solid.shape.left)
}

pub fn Trip.advance(edit self) {
  claim identical(@load, old @load) and identical(@route, old @route)
  claim if (old self).is_over() { identical(self, old self) }
  claim if not (old self).is_over() {
    @strides == old @strides + if @mishap is none { 1 } else { 0 }
  }

  if @is_over() { return }
  mishap = mishap_in_stride(@load, @route, @distance())
  if mishap is none { @strides += 1 } else { @mishap = mishap }
}

// On the level, whatever meets a bridge or a hump stays in it for far longer than a stride, so it's
// enough to look at the end. On a hump, a corner can dip in and out again within a few millimeters.
fn mishap_in_stride(load: Load, route: Route, from: Int) -> Mishap? {
  claim if result is none {
    mishap_at(load, route, from + stride_length) is none
      and every distance in from + 1..from + stride_length {
        if is_on_hump(route, distance) { mishap_at(load, route, distance) is none }
      }
  } else {
    any distance in from + 1..=from + stride_length { result == mishap_at(load, route, distance) }
  }

  end = from + stride_length
  for distance in from + 1..end {
    invariant every earlier in from + 1..distance {
      if is_on_hump(route, earlier) { mishap_at(load, route, earlier) is none }
    }

    if not Axle.all.any(axle => route.road_height(axle.x + distance) > 0) { continue }
    if mishap_at(load, route, distance) is some(mishap) { return mishap }
  }

  mishap_at(load, route, end)
}

// The trailer with its cargo, and the truck, where they are on the road. The wheels are left out,
// since they roll over the humps.
data Outline { towed: List<Solid>, truck: List<Solid> }

fn outline_at(load: Load, route: Route, distance: Int) -> Outline {
  spec ride = route.ride(distance)

  // It's all of the cargo and the trailer, the truck's chassis and its cab, and nothing else.
  claim every solid in load.cargo() {
    result.towed.has(Solid { ..solid, shape: ride.trailer.shape(solid.shape) })
  }

  claim every shape in rig.trailer_shapes {
    result.towed.has(Solid { part: :trailer, shape: ride.trailer.shape(shape) })
  }

  claim every shape in [rig.chassis_shape, rig.cab_shape] {
    result.truck.has(Solid { part: :truck, shape: ride.truck.shape(shape) })
  }

  claim result.towed.size == load.cargo().size + rig.trailer_shapes.size and result.truck.size == 2

  Ride { truck, trailer } = route.ride(distance)
  Outline {
    towed: (load.cargo() + rig.trailer_solids).map(solid => Solid {
      ..solid,
      shape: trailer.shape(solid.shape),
    }),
    truck: rig.truck_solids.map(solid => Solid { ..solid, shape: truck.shape(solid.shape) }),
  }
}

spec fn clears(outline: Outline, obstacle: Obstacle) -> Bool {
  every shape in obstacle.shapes() {
    (every solid in outline.towed { are_apart(solid.shape, shape) })
      and (every solid in outline.truck { are_apart(solid.shape, shape) })
  }
}

spec fn clears_truck(outline: Outline) -> Bool {
  every solid in outline.towed {
    every piece in outline.truck { are_apart(solid.shape, piece.shape) }
  }
}

spec fn is_on_hump(route: Route, distance: Int) -> Bool {
  any axle: Axle { route.road_height(axle.x + distance) > 0 }
}

fn mishap_at(load: Load, route: Route, distance: Int) -> Mishap? {
  spec now = outline_at(load, route, distance)
  spec overloaded = load.axle_weights().overloaded(route.limits)

  // Nothing is let through that should be stopped.
  claim if result is none {
    every obstacle in route.obstacles {
      clears(now, obstacle) and (if is_weighing(obstacle, distance) { overloaded is none })
    }
  }

  claim if result is none and is_on_hump(route, distance) { clears_truck(now) }

  // Whatever the outline is, nothing aboard is inside a bridge or a hump.
  spec trailer = route.ride(distance).trailer
  claim if result is none {
    every obstacle in route.obstacles {
      every shape in obstacle.shapes() {
        every piece in load.cargo() { are_apart(trailer.shape(piece.shape), shape) }
      }
    }
  }

  // Nothing is stopped without the cause that's given.
  claim if result is some(mishap) {
    route.obstacles.has(mishap.obstacle) and match mishap.cause {
      :struck(_, _) => not clears(now, mishap.obstacle)
      :bumped_cab(_, _) => not clears_truck(now)
      :too_heavy(axle) => overloaded == axle and is_weighing(mishap.obstacle, distance)
    }
  }

  outline = outline_at(load, route, distance)
  for obstacle in route.obstacles {
    if strike(outline, obstacle) is some(cause) { return Mishap { obstacle, cause } }
    if is_weighing(obstacle, distance)
        and load.axle_weights().overloaded(route.limits) is some(axle) {
      return Mishap { obstacle, cause: :too_heavy(axle) }
    }
  }

  hump = try route.obstacles.first_where(obstacle => is_tipping(obstacle, distance))
  (part, at) = try first_touch(outline.towed, outline.truck.map(solid => solid.shape))
  Mishap { obstacle: hump, cause: :bumped_cab(part, at) }
}

fn strike(outline: Outline, obstacle: Obstacle) -> Cause? {
  claim (result is none) == clears(outline, obstacle)

  shapes = obstacle.shapes()
  if first_touch(outline.towed, shapes) is some((part, at)) { return :struck(part, at) }
  (part, at) = try first_touch(outline.truck, shapes)
  :struck(part, at)
}

fn first_touch(solids: [Solid], shapes: [Shape]) -> (Part, Point)? {
  claim (result is none) == every shape in shapes {
    every solid in solids { are_apart(solid.shape, shape) }
  }

  for shape in shapes {
    if solids.first_where(solid => not are_apart(solid.shape, shape)) is some(solid) {
      return (solid.part, meeting_point(solid.shape, shape))
    }
  }

  none
}

// Whether the truck's nose has come to this obstacle's barrier, or gone past it.
fn is_weighing(obstacle: Obstacle, distance: Int) -> Bool {
  // A truck is only turned back at a weighbridge, and within 40 cm of its barrier.
  claim if result {
    obstacle.hazard == :weighbridge and obstacle.x - (rig.front_x + distance) < 400
  }

  obstacle.hazard == :weighbridge and rig.front_x + distance > obstacle.x - 400
}

fn is_tipping(obstacle: Obstacle, distance: Int) -> Bool {
  Axle.all.any(axle => obstacle.rise(axle.x + distance) > 0)
}
