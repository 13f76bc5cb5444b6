// How far up the picture has to go, and how wide that makes it.
import ../rules/load { Load }

pub const usual_top = 6400

// The picture always shows the tools in the yard, and as much of the road as its width has room
// for.
pub const bottom = -1900
pub const usual_height = usual_top - bottom

const most_sky = 600

pub fn top_for(load: Load) -> Int {
  claim every solid in load.cargo() {
    every corner in solid.shape.corners { corner.y <= result }
  }

  claim if load.height() <= 6400 { result == 6400 } else { result <= load.height() + 600 }

  raised(usual_top, load.height())
}

// A top that's at least as high as what's needed. The room to spare comes in gradually, so that one
// more notch never makes the picture jump.
pub fn raised(top: Int, needed: Int) -> Int {
  excess = max(needed - top, 0)
  top + excess + min(excess, most_sky)
}

// The picture keeps its shape as it zooms out, and so keeps its size on the page.
pub fn width_at(top: Int, usual_width: Int) -> Int { usual_width * (top - bottom) / usual_height }

// The inverse of `width_at`: the lowest top at which the picture is this wide.
pub fn top_to_span(across: Int, usual_width: Int) -> Int {
  require usual_width > 0
  claim usual_width * (result + 1900) >= across * 8300
  claim usual_width * (result - 1 + 1900) < across * 8300

  bottom + (across * usual_height).ceil_div(usual_width)
}
