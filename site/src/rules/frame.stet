// A frame puts a rigid part in its place. The rules and the picture use the same frames, so what
// is drawn is what's checked.
import ./shape { Point, Shape }

// The angle is in degrees, counterclockwise.
pub data Frame { origin: Point, degrees: F64 = 0.0 }

// The frame whose x axis runs from one point toward another.
pub fn Frame.along(from: Point, to: Point) -> Frame {
  Frame { origin: from, degrees: F64(to.y - from.y).atan2(F64(to.x - from.x)).to_degrees() }
}

// The frame that turns a part by an angle, and brings one of its points to a target.
pub fn Frame.pivoted(local: Point, target: Point, degrees: F64) -> Frame {
  turned = Frame { origin: Point { x: 0, y: 0 }, degrees }.point(local)
  Frame { origin: Point { x: target.x - turned.x, y: target.y - turned.y }, degrees }
}

// Where a point of the part ends up, to the nearest millimeter.
pub fn Frame.point(self, local: Point) -> Point {
  angle = @degrees.to_radians()
  (x, y, cos, sin) = (F64(local.x), F64(local.y), angle.cos(), angle.sin())
  Point { x: @origin.x + nearest(x * cos - y * sin), y: @origin.y + nearest(x * sin + y * cos) }
}

pub fn Frame.shape(self, local: Shape) -> Shape {
  claim result.corners.size == local.corners.size
  claim every i, corner in local.corners { result.corners[i] == @point(corner) }

  Shape(local.corners.map(corner => @point(corner)))
}

// The frame of a part that's pinned to this one, and turned from it.
pub fn Frame.hinged(self, pin: Point, degrees: F64) -> Frame {
  Frame { origin: @point(pin), degrees: @degrees + degrees }
}

pub fn nearest(length: F64) -> Int { length.round().to_int() else panic("a length isn't finite") }

test "a hinged frame turns with the one that it's pinned to" {
  upright = Frame { origin: Point { x: 100, y: 0 }, degrees: 90.0 }
  expect upright.point(Point { x: 30, y: 10 }) == Point { x: 90, y: 30 }
  level = upright.hinged(Point { x: 50, y: 0 }, -90.0)
  expect level.point(Point { x: 30, y: 10 }) == Point { x: 130, y: 60 }
}

test "a frame along a slope reaches the far end of it" {
  slope = Frame.along(Point { x: 10, y: 10 }, Point { x: 410, y: 310 })
  expect slope.point(Point { x: 500, y: 0 }) == Point { x: 410, y: 310 }
}
