// The digger's shapes and weights, and where a pose puts them. They're described facing right, from
// the middle of the underside of the tracks.
import ./frame { Frame, nearest }
import ./pose { Pose }
import ./rig
import ./scales { Mass }
import ./shape { Point, Shape, box, polygon }
import ./solid { Part, Pin, Solid }

pub const half_length = 1500

pub const tracks_shape = polygon([
  (-1280, 0), (1280, 0), (1440, 100), (1500, 320), (1440, 540), (1280, 640),
  (-1280, 640), (-1440, 540), (-1500, 320), (-1440, 100),
])

pub const engine_shape =
  polygon([(-1400, 680), (-350, 680), (-350, 1600), (-1250, 1600), (-1500, 1400), (-1500, 800)])

pub const cab_shape =
  polygon([(-350, 680), (760, 680), (760, 1500), (560, 2150), (440, 2250), (-350, 2250)])

pub const mount_shape = polygon([(760, 680), (1400, 680), (1400, 900), (1150, 1360), (760, 1360)])

// Each of the arm's parts is described from its own pin, with the next pin along its x axis.
pub const boom_foot_shape =
  polygon([(-130, 30), (-50, -130), (110, -110), (1680, 360), (1520, 790), (-80, 130)])

pub const boom_head_shape =
  polygon([(1680, 360), (3600, -130), (3720, 0), (3640, 130), (1800, 800), (1520, 790)])

pub const stick_heel_shape =
  polygon([(-570, 140), (-60, -150), (1000, -130), (1000, 190), (0, 290), (-520, 290)])

pub const stick_toe_shape =
  polygon([(1000, -130), (2100, -100), (2190, 0), (2100, 100), (1000, 190)])

pub const bucket_shape =
  polygon([(-110, -90), (1080, -90), (800, 300), (500, 520), (160, 520), (-300, 220)])

pub const boom_pin = Point { x: 1050, y: 1200 }
pub const stick_pin = Point { x: 3600, y: 0 }
pub const bucket_pin = Point { x: 2100, y: 0 }

pub const ram_thickness = 140

// The frames of the arm's three parts, within the digger.
pub data Arm { boom: Frame, stick: Frame, bucket: Frame }

pub fn Arm.new(pose: Pose) -> Arm {
  boom = Frame { origin: boom_pin, degrees: pose.degrees(:boom) }
  stick = boom.hinged(stick_pin, pose.degrees(:stick))
  Arm { boom, stick, bucket: stick.hinged(bucket_pin, pose.degrees(:bucket)) }
}

// A hydraulic ram. It's solid too, and is often the highest thing on the load.
pub data Ram { part: Part, pin: Pin, from: Point, to: Point }

pub fn Ram.frame(self) -> Frame { Frame.along(@from, @to) }

pub fn Ram.length(self) -> Int { nearest(F64(@to.x - @from.x).hypot(F64(@to.y - @from.y))) }

fn Ram.solid(self) -> Solid {
  barrel = box(0, -ram_thickness / 2, @length(), ram_thickness / 2)
  Solid { part: @part, pin: @pin, shape: @frame().shape(barrel) }
}

pub fn Arm.rams(self) -> List<Ram> {
  [
    Ram {
      part: :boom,
      pin: :boom,
      from: Point { x: 1290, y: 830 },
      to: @boom.point(Point { x: 1450, y: 500 }),
    },
    Ram {
      part: :boom,
      pin: :stick,
      from: @boom.point(Point { x: 1750, y: 790 }),
      to: @stick.point(Point { x: -470, y: 200 }),
    },
    Ram {
      part: :stick,
      pin: :bucket,
      from: @stick.point(Point { x: 350, y: 290 }),
      to: @bucket.point(Point { x: -210, y: 200 }),
    },
  ]
}

// The digger leans with the floor under the two ends of its tracks, and then rises just enough to
// clear the top of the ramp. So it rocks over that edge smoothly.
pub fn base(pose: Pose) -> Frame {
  (rear_x, front_x) = (pose.x() - half_length, pose.x() + half_length)
  rear = Point { x: rear_x, y: rig.floor_height(rear_x) }
  front = Point { x: front_x, y: rig.floor_height(front_x) }
  if is_level(pose) { return Frame { origin: Point { x: pose.x(), y: rear.y } } }

  slope = F64(front.y - rear.y) / F64(2 * half_length)
  on_ends = (rear.y + front.y) / 2
  on_edge = rig.deck.height + nearest(slope * F64(pose.x()))

  // The extra millimeters keep rounding from sinking a corner into the ramp.
  y = 3 + if front_x > 0 { max(on_ends, on_edge) } else { on_ends }
  Frame { origin: Point { x: pose.x(), y }, degrees: Frame.along(rear, front).degrees }
}

pub fn is_aboard(pose: Pose) -> Bool {
  // The tracks are 3 m long, so their middle has to be 150 cm past the tail of the trailer.
  claim result == (pose.drive >= 150)

  pose.x() - half_length >= rig.deck.left
}

pub fn is_level(pose: Pose) -> Bool {
  // No part of the tracks is over the ramp, which is the 3 m behind the tail.
  claim result == not (-450 < pose.drive < 150)

  is_aboard(pose) or pose.x() + half_length <= -rig.ramp_length
}

// Where a point of the digger is in the yard.
pub fn in_yard(pose: Pose, point: Point) -> Point { base(pose).point(facing_as(pose, point)) }

fn facing_as(pose: Pose, point: Point) -> Point {
  if pose.facing == :forward { point } else { Point { x: -point.x, y: point.y } }
}

// All of the digger's pieces, where they are in the yard.
pub fn solids(pose: Pose) -> List<Solid> {
  (arm, frame) = (Arm(pose), base(pose))
  pieces = [
    Solid { part: :tracks, shape: tracks_shape },
    Solid { part: :body, shape: engine_shape },
    Solid { part: :body, shape: cab_shape },
    Solid { part: :body, pin: :boom, shape: mount_shape },
    Solid { part: :boom, pin: :boom, shape: arm.boom.shape(boom_foot_shape) },
    Solid { part: :boom, pin: :stick, shape: arm.boom.shape(boom_head_shape) },
    Solid { part: :stick, pin: :stick, shape: arm.stick.shape(stick_heel_shape) },
    Solid { part: :stick, pin: :bucket, shape: arm.stick.shape(stick_toe_shape) },
    Solid { part: :bucket, pin: :bucket, shape: arm.bucket.shape(bucket_shape) },
  ] + arm.rams().map(ram => ram.solid())

  pieces.map(piece => {
    corners = piece.shape.corners.map(corner => frame.point(facing_as(pose, corner)))
    Solid { ..piece, shape: Shape(corners) }
  })
}

// The weights that the trailer carries. As the tracks roll on, it takes a growing share of each.
pub fn masses(pose: Pose) -> List<Mass> {
  claim 0 <= scales.total_kg(result) <= 8000
  claim if is_aboard(pose) { scales.total_kg(result) == 8000 }

  arm = Arm(pose)
  centers = [
    (2200, Point { x: 0, y: 320 }),
    (3100, Point { x: -500, y: 1200 }),
    (1200, arm.boom.point(Point { x: 1800, y: 400 })),
    (800, arm.stick.point(Point { x: 800, y: 50 })),
    (700, arm.bucket.point(Point { x: 350, y: 200 })),
  ]

  length_aboard = (pose.x() + half_length - rig.deck.left).clamp(0, 2 * half_length)
  centers.map(((kg, center)) => {
    Mass { kg: kg * length_aboard / (2 * half_length), x: in_yard(pose, center).x }
  })
}
