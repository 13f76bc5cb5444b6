// Which stretch of the road is in the picture.
import ../frames
import ../game
import ../hand
import ../rules/frame { nearest }
import ../rules/rig
import ../rules/shape { Point, Shape }
import ../show_me
import ./headroom { bottom, usual_height, usual_top }

const margin = 600

// The pixels of the window's height that the header and the controls need.
const room_for_controls = 335

var usual_width = width_for(Window.size())

// To fit in a tall arm or a wide outline, the picture zooms out, and so keeps its size on the page.
pub var top = usual_top
pub live height = @top - bottom
pub live width = @usual_width * @height / usual_height

live wanted_top = if show_me.answer is none {
  headroom.top_for(game.load)
} else {
  across = @load_right - @load_left + 2 * margin
  max(headroom.top_for(game.load), headroom.top_to_span(across, @usual_width))
}

// A phone shows only the truck and its trailer. Anything wider has room for the ramp too.
fn width_for(window: (Int, Int)) -> Int {
  (across, down) = window
  least = if across < 700 { 14_200 } else { 20_000 }
  (usual_height * across / max(down - room_for_controls, 260)).clamp(least, 48_000)
}

// Where the picture's left edge is, from the tail of the trailer.
var offset = -7100

pub live left = game.distance + @offset

live load_left = @in_view.map(shape => shape.left).min() else 0
live load_right = @in_view.map(shape => shape.right).max() else 0

// An outline's tools are all on the trailer, and the real ones lie in front of it.
live in_view: List<Shape> = game.load.cargo().map(solid => solid.shape)
  + if show_me.answer is some(answer) { answer.digger_shapes() + rig.trailer_shapes } else { [] }

// In the yard, the digger stays in view even if the truck can't. On the road, what's ahead does.
live wanted_offset = match game.trip {
  none => min(max(framing(-6500, rig.front_x), @load_right + margin - @width), @load_left - margin)
  some(trip) if trip.has_arrived() => framing(0, rig.front_x + 6500)
  some(_) => min(framing(0, rig.front_x + 6500), min(@load_left, 0) - margin)
}

// Centers a stretch, or shows its far end if it doesn't all fit.
fn framing(from: Int, to: Int) -> Int { max((from + to - @width) / 2, to + margin - @width) }

// Where the pointer is in the yard, for an event on the picture.
pub fn point_at(event: PointerEvent) -> Point {
  scale = F64(@width) / max(event.width, 1.0)
  Point { x: @left + nearest(event.x * scale), y: @top - nearest(event.y * scale) }
}

task follow_window {
  loop {
    @top = @wanted_top
    @offset = @wanted_offset
    await Window.wait_for(["resize"])
    @usual_width = width_for(Window.size())
  }
}

// The picture holds still during a drag, so that it can't slide out from under the pointer.
task glide {
  run while (@offset != @wanted_offset or @top != @wanted_top) and not hand.is_holding

  var last_frame = await Window.next_frame()
  loop {
    (now, seconds) = await frames.next(last_frame)
    last_frame = now
    @top = eased(@top, @wanted_top, seconds)
    @offset = eased(@offset, @wanted_offset, seconds)
  }
}

fn eased(from: Int, to: Int, seconds: F64) -> Int {
  gap = F64(to - from)
  from + (gap.abs() * seconds * 4.0).ceil().copysign(gap).to_int_clamped()
}
