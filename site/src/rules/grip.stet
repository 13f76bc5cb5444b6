// What a pointer takes hold of in the yard, and where dragging it should put a lever.
import ./digger { Arm }
import ./frame { Frame, nearest }
import ./load { Load }
import ./placing
import ./pose { Lever, Pose, notches_per_degree }
import ./shape { Point, are_apart, box }
import ./solid { Part }
import ./tools { Tool }

pub type Handle = lever(Lever) | tool(Tool)

// Small fingers miss, so the search widens until it finds something.
const reaches = [1, 150, 300, 500, 800]

pub fn handle_at(load: Load, tools: [Tool], point: Point) -> Handle? {
  var pieces =
    digger.solids(load.pose).map(solid => (Handle.lever(lever_of(solid.part)), solid.shape))
  for tool in tools {
    for shape in tool.shapes(placing.spot_of(load, tool)) { pieces.push((:tool(tool), shape)) }
  }

  for reach in reaches {
    finger = box(point.x - reach, point.y - reach, point.x + reach, point.y + reach)
    if pieces.last_where(((_, shape)) => not are_apart(shape, finger)) is some((handle, _)) {
      return handle
    }
  }

  none
}

table lever_of(part: Part) -> Lever {
  :boom   => :boom
  :stick  => :stick
  :bucket => :bucket
  else    => :drive
}

// The setting that keeps the place that was grabbed in line with the pointer. It may be out of
// range.
pub fn dragged_setting(grabbed: Pose, lever: Lever, from: Point, to: Point) -> Int {
  arm = Arm(grabbed)
  joint = match lever {
    :drive => return grabbed.drive + (to.x - from.x) / 10
    :boom => arm.boom
    :stick => arm.stick
    :bucket => arm.bucket
  }

  pin = digger.in_yard(grabbed, joint.origin)
  swept = Frame.along(pin, to).degrees - Frame.along(pin, from).degrees
  shortest_way = (swept + 180.0).floor_mod(360.0) - 180.0
  lift = if grabbed.facing == :forward { shortest_way } else { -shortest_way }
  grabbed.setting(lever) + nearest(lift * F64(notches_per_degree))
}
