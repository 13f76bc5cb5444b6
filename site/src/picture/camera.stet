// Which stretch of the road is in the picture.
import ../frames
import ../game
import ../hand
import ../rules/frame { nearest }
import ../rules/rig
import ../rules/shape { Point }

// The picture always shows these heights, and as much of the road as its width has room for.
pub const top = 6400
pub const height = 8300

const margin = 600

// The pixels of the window's height that the header and the controls need.
const room_for_controls = 335

pub var width = width_for(Window.size())

// A phone shows only the truck and its trailer. Anything wider has room for the ramp too.
fn width_for(window: (Int, Int)) -> Int {
  (across, down) = window
  least = if across < 700 { 14_200 } else { 20_000 }
  (height * across / max(down - room_for_controls, 260)).clamp(least, 48_000)
}

// Where the picture's left edge is, from the tail of the trailer.
var offset = -7100

pub live left = game.distance + @offset

live load_left = game.load.cargo().map(solid => solid.shape.left).min() else 0

// In the yard, the digger stays in view even if the truck can't. On the road, what's ahead does.
live wanted_offset = match game.trip {
  none => min(framing(-6500, rig.front_x), @load_left - margin)
  some(trip) if trip.has_arrived() => framing(0, rig.front_x + 6500)
  some(_) => min(framing(0, rig.front_x + 6500), min(@load_left, 0) - margin)
}

// Centers a stretch, or shows its far end if it doesn't all fit.
fn framing(from: Int, to: Int) -> Int { max((from + to - @width) / 2, to + margin - @width) }

// Where the pointer is in the yard, for an event on the picture.
pub fn point_at(event: PointerEvent) -> Point {
  scale = F64(@width) / max(event.width, 1.0)
  Point { x: @left + nearest(event.x * scale), y: top - nearest(event.y * scale) }
}

task follow_window {
  loop {
    @offset = @wanted_offset
    await Window.wait_for(["resize"])
    @width = width_for(Window.size())
  }
}

// The picture holds still during a drag, so that it can't slide out from under the pointer.
task glide {
  run while @offset != @wanted_offset and not hand.is_holding

  var last_frame = await Window.next_frame()
  loop {
    (now, seconds) = await frames.next(last_frame)
    last_frame = now
    gap = F64(@wanted_offset - @offset)
    @offset += (gap.abs() * seconds * 4.0).ceil().copysign(gap).to_int_clamped()
  }
}
