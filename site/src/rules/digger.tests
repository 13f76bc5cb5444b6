import ./pose { Facing, Lever, parked }
import ./route
import ./scales
import ./shape { are_apart }
import ./solid { first_collision }
import ./tools { Tool }

const level_arm = Pose { drive: 300, boom: 0, stick: -90 * 4, bucket: -90 * 4 }

test "the arm's pins are where its angles put them" {
  arm = Arm(level_arm)
  expect arm.stick.origin == Point { x: 4650, y: 1200 }
  expect arm.bucket.origin == Point { x: 4650, y: -900 }
  expect in_yard(level_arm, arm.stick.origin) == Point { x: 7650, y: 2100 }
  expect in_yard(level_arm.turned(), arm.stick.origin) == Point { x: -1650, y: 2100 }
}

test "the tracks keep to the floor all the way aboard, and never sink into it" {
  floor = rig.yard_solids + [Solid { part: :ramp, shape: rig.ramp_shape }]
  var last_height = 0
  for drive in Lever.drive.least..=Lever.drive.most {
    pose = Pose { ..parked, drive }
    tracks = solids(pose)[0]
    expect first_collision(floor + [tracks]) is none
    expect floor.any(solid => not are_apart(solid.shape, tracks.shape.moved(0, -70)))
    expect (base(pose).origin.y - last_height).abs() <= 6
    last_height = base(pose).origin.y
  }
}

test "the trailer takes the digger's 8,000 kg as the tracks roll on" {
  weights =
    [-460, -150, 0, 150, 590].map(drive => scales.total_kg(masses(Pose { ..parked, drive })))
  expect weights == [0, 0, 4000, 8000, 8000]

  // Three quarters of the tracks are aboard here.
  expect scales.total_kg(masses(Pose { ..parked, drive: 75 })) == 6000
}

test "the digger's weight leans back with it on the ramp" {
  // The tracks rise 450 in 3000, so the body's weight is at -500 cos 8.53° - 1200 sin 8.53°.
  expect masses(Pose { ..parked, drive: 0 })[1] == Mass { kg: 1550, x: -672 }
}

// The overlap test would treat a dent in a shape as filled in.
fn is_convex(shape: Shape) -> Bool {
  shape.edges().all(((from, to)) => {
    shape.corners.all(at => (to.x - from.x) * (at.y - from.y) >= (to.y - from.y) * (at.x - from.x))
  })
}

test "every piece of the digger, the rig, the tools and the road is convex" {
  for solid in solids(level_arm) + rig.yard_solids { expect is_convex(solid.shape) }
  for tool in Tool.all { expect tool.lying_shapes().all(is_convex) }
  expect is_convex(rig.ramp_shape) and is_convex(route.mound(400))
}

test "one notch moves no corner further than half the thickness of a ram" (
  pose: Pose,
  lever: Lever,
) {
  next = pose.moved(lever, pose.setting(lever) + 1) else return
  after = solids(next)
  for i, before in solids(pose) {
    for j, from in before.shape.corners {
      to = after[i].shape.corners[j]
      expect F64(to.x - from.x).hypot(F64(to.y - from.y)) < F64(ram_thickness / 2)
    }
  }
}

// Whether both shapes reach into one square millimeter.
fn both_cover(a: Shape, b: Shape, x: Int, y: Int) -> Bool {
  probe = box(x, y, x + 1, y + 1)
  not are_apart(a, probe) and not are_apart(b, probe)
}

// The furthest from a point that two shapes overlap, looking every 2 cm.
fn reach_of_overlap(a: Shape, b: Shape, from: Point) -> F64 {
  var furthest = 0.0
  for x in a.left..a.right by 20 {
    for y in a.bottom..a.top by 20 {
      if both_cover(a, b, x, y) {
        furthest = max(furthest, F64(x - from.x).hypot(F64(y - from.y)))
      }
    }
  }

  furthest
}

test "pieces that share a pin overlap only at their hinge, however far it's bent" {
  (joint, pin) = each((Lever.boom, Pin.boom), (Lever.stick, Pin.stick), (Lever.bucket, Pin.bucket))
  setting = joint.least + (joint.most - joint.least) * each(0..=4) / 4
  pose = level_arm.moved(joint, setting) else panic("it's within the limits")
  arm = Arm(pose)
  hinge = in_yard(pose, match pin {
    :boom => arm.boom.origin
    :stick => arm.stick.origin
    :bucket => arm.bucket.origin
  })

  [inner, outer, ram] = solids(pose).filter(solid => solid.pin == pin)[..]
    else panic("a hinge has two leaves and a ram")
  expect reach_of_overlap(inner.shape, outer.shape, hinge) < 450.0

  // A ram is fastened a little way from the pin, to give it leverage.
  for leaf in [inner, outer] {
    if leaf.part != ram.part {
      expect reach_of_overlap(ram.shape, leaf.shape, hinge) < 600.0
    }
  }
}

test "nothing in the yard is on one of the arm's pins" {
  expect rig.yard_solids.all(solid => solid.pin is none)
}

test "the joints' limits stop the arm before it touches the rest of the digger" (pose: Pose) {
  expect first_collision(solids(pose)) is none
}
