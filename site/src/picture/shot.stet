// What the picture aims to show.
import ../rules/answer { Answer }
import ../rules/job { Job }
import ../rules/load { Load }
import ../rules/placing
import ../rules/rig
import ../rules/shape { Shape }
import ./headroom { bottom, usual_height }

const margin = 600

// The margins shrink to this before the picture zooms out for a tool.
const least_margin = 300

// The picture's top left corner. `left` is measured from the tail of the trailer.
pub data Shot { left: Int, top: Int }

// The picture zooms out as its top goes up, and so keeps its size on the page.
pub fn width_at(top: Int, usual_width: Int) -> Int { usual_width * (top - bottom) / usual_height }

// There's room at each side for a knob, which reaches 243 from its middle.
spec fn spans(shot: Shot, usual_width: Int, shape: Shape) -> Bool {
  every corner in shape.corners {
    shot.left + 250 <= corner.x <= shot.left + usual_width * (shot.top + 1900) / 8300 - 250
  }
}

// In the yard, all that can be dragged stays in view, even if the truck can't.
pub fn in_yard(job: Job, load: Load, answer: Answer?, usual_width: Int) -> Shot {
  require usual_width > 0
  claim every solid in load.cargo() { spans(result, usual_width, solid.shape) }
  claim every tool in job.tools() {
    every shape in tool.shapes(placing.spot_of(load, tool)) { spans(result, usual_width, shape) }
  }

  claim every solid in load.cargo() {
    every corner in solid.shape.corners { corner.y <= result.top }
  }

  cargo = load.cargo().map(solid => solid.shape)
  (first, last) =
    ends_of(cargo + job.tools().flat_map(tool => tool.shapes(placing.spot_of(load, tool))))

  // An outline's tools are all on the trailer.
  outline = if answer is some(it) { it.digger_shapes() + rig.trailer_shapes } else { [] }
  (from, to) = ends_of(cargo + outline)
  var top = headroom.top_for(load)
  if answer is not none {
    top = max(top, headroom.top_to_span(to - from + 2 * margin, usual_width))
  }

  // A tool only moves the picture, or zooms it out, if it would otherwise be at the edge or beyond.
  top = headroom.raised(top, headroom.top_to_span(last - first + 2 * least_margin, usual_width))
  width = width_at(top, usual_width)
  roomy = min(max(framing(-6500, rig.front_x, width), to + margin - width), from - margin)
  Shot { left: roomy.clamp(last + least_margin - width, first - least_margin), top }
}

// On the road, what's ahead stays in view.
pub fn on_road(load: Load, has_arrived: Bool, usual_width: Int) -> Shot {
  top = headroom.top_for(load)
  ahead = framing(0, rig.front_x + 6500, width_at(top, usual_width))
  (from, _) = ends_of(load.cargo().map(solid => solid.shape))
  Shot { left: if has_arrived { ahead } else { min(ahead, min(from, 0) - margin) }, top }
}

fn ends_of(shapes: [Shape]) -> (Int, Int) {
  claim every shape in shapes { result.0 <= shape.left and shape.right <= result.1 }

  (shapes.map(shape => shape.left).min() else 0, shapes.map(shape => shape.right).max() else 0)
}

// Centers a stretch, or shows its far end if it doesn't all fit.
fn framing(from: Int, to: Int, width: Int) -> Int {
  max((from + to - width) / 2, to + margin - width)
}
