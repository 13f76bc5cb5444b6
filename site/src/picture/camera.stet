// Which stretch of the road is in the picture.
import ../frames
import ../game
import ../hand
import ../rules/frame { nearest }
import ../rules/shape { Point }
import ../show_me
import ./headroom { bottom, usual_height, usual_top }
import ./shot

// The pixels of the window's height that the header and the controls need.
const room_for_controls = 335

var usual_width = width_for(Window.size())

pub var top = usual_top
pub live height = @top - bottom
pub live width = headroom.width_at(@top, @usual_width)

// A phone shows only the truck and its trailer. Anything wider has room for the ramp too. For a
// narrow window, style.css works out the same shape.
fn width_for(window: (Int, Int)) -> Int {
  (across, down) = window
  least = if across < 700 { 14_200 } else { 20_000 }
  (usual_height * across / max(down - room_for_controls, 260)).clamp(least, 48_000)
}

live wanted = if game.is_on_road {
  shot.on_road(game.load, game.has_arrived, @usual_width)
} else {
  shot.in_yard(game.job, game.load, show_me.answer, @usual_width)
}

// Where the picture's left edge is, from the tail of the trailer.
var offset = @wanted.left

pub live left = game.distance + @offset

// Where the pointer is in the yard, for an event on the picture.
pub fn point_at(event: PointerEvent) -> Point {
  scale = F64(@width) / max(event.width, 1.0)
  Point { x: @left + nearest(event.x * scale), y: @top - nearest(event.y * scale) }
}

task follow_window {
  loop {
    @top = @wanted.top
    @offset = @wanted.left
    await Window.wait_for(["resize"])
    @usual_width = width_for(Window.size())
  }
}

// The picture holds still during a drag, so that it can't slide out from under the pointer.
task glide {
  run while (@offset != @wanted.left or @top != @wanted.top) and not hand.is_holding

  await frames.run(seconds => {
    @top = eased(@top, @wanted.top, seconds)
    @offset = eased(@offset, @wanted.left, seconds)
  })
}

fn eased(from: Int, to: Int, seconds: F64) -> Int {
  gap = F64(to - from)
  from + (gap.abs() * seconds * 4.0).ceil().copysign(gap).to_int_clamped()
}
