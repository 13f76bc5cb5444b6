// Which stretch of the road is in the picture.
import ../frames
import ../game
import ../hand
import ../narrow { is_narrow }
import ../rules/frame { nearest }
import ../rules/shape { Point }
import ../show_me
import ./headroom { bottom, usual_height, usual_top }
import ./shot

// The pixels of the window's height that the header and the controls need, and the least that's
// left for the picture.
const room_for_controls = 335
const least_room_for_picture = 260

// How many millimeters of the yard the picture shows before it zooms out. A narrow window has just
// the truck and its trailer, and anything wider has room for the ramp too.
const least_width_if_narrow = 14_200
const least_width = 20_000
const most_width = 48_000

var usual_width = width_for(Window.size())

pub var top = usual_top
pub live height = @top - bottom
pub live width = headroom.width_at(@top, @usual_width)

// The width at which the picture fills the room that it has. For a narrow window, style.css works
// out the same shape, from its own copies of these constants.
fn width_for(window: (Int, Int)) -> Int {
  (across, down) = window
  room = max(down - room_for_controls, least_room_for_picture)
  least = if is_narrow(across) { least_width_if_narrow } else { least_width }
  (usual_height * across / room).clamp(least, most_width)
}

live wanted = if game.is_on_road {
  shot.on_road(game.load, game.has_arrived, @usual_width)
} else {
  shot.in_yard(game.job, game.load, show_me.answer, @usual_width)
}

// Where the picture's left edge is, from the tail of the trailer.
var offset = @wanted.left

pub live left = game.distance + @offset

// Where the pointer is in the yard, for an event on the picture.
pub fn point_at(event: PointerEvent) -> Point {
  scale = F64(@width) / max(event.width, 1.0)
  Point { x: @left + nearest(event.x * scale), y: @top - nearest(event.y * scale) }
}

task follow_window {
  loop {
    @top = @wanted.top
    @offset = @wanted.left
    await Window.wait_for(["resize"])
    @usual_width = width_for(Window.size())
  }
}

// The picture holds still during a drag, so that it can't slide out from under the pointer.
task glide {
  run while (@offset != @wanted.left or @top != @wanted.top) and not hand.is_holding

  await frames.run(seconds => {
    @top = eased(@top, @wanted.top, seconds)
    @offset = eased(@offset, @wanted.left, seconds)
  })
}

fn eased(from: Int, to: Int, seconds: F64) -> Int {
  gap = F64(to - from)
  from + (gap.abs() * seconds * 4.0).ceil().copysign(gap).to_int_clamped()
}
