// What the picture aims to show.
import ../rules/answer { Answer }
import ../rules/digger
import ../rules/job { Job }
import ../rules/load { Load }
import ../rules/placing
import ../rules/pose { parked }
import ../rules/rig
import ../rules/shape { Shape }
import ./headroom

const margin = 600

// The margins shrink to this before the picture zooms out for a tool.
const least_margin = 300

// A length of the road, measured from the tail of the trailer.
data Stretch { left: Int, right: Int }

// This goes from 40 cm behind the parked digger to the truck's nose.
const whole_yard = Stretch { left: parked.x() - digger.half_length - 400, right: rig.front_x }

// Looking 6.5 m past the nose shows an obstacle coming, and at the end takes in the destination.
const rig_and_road_ahead = Stretch { left: rig.deck.left, right: rig.front_x + 6500 }

// The picture's top left corner. `left` is measured from the tail of the trailer.
pub data Shot { left: Int, top: Int }

// There's room at each side for a knob, which reaches 243 from its middle.
spec fn spans(shot: Shot, usual_width: Int, shape: Shape) -> Bool {
  every corner in shape.corners {
    shot.left + 250 <= corner.x <= shot.left + usual_width * (shot.top + 1900) / 8300 - 250
  }
}

// In the yard, all that can be dragged stays in view, even if the truck can't.
pub fn in_yard(job: Job, load: Load, answer: Answer?, usual_width: Int) -> Shot {
  require usual_width > 0
  claim every solid in load.cargo() { spans(result, usual_width, solid.shape) }
  claim every tool in job.tools() {
    every shape in tool.shapes(placing.spot_of(load, tool)) { spans(result, usual_width, shape) }
  }

  claim every solid in load.cargo() {
    every corner in solid.shape.corners { corner.y <= result.top }
  }

  cargo = load.cargo().map(solid => solid.shape)
  subject = stretch_of(cargo + outline_of(answer))
  draggable = stretch_of(cargo + tools_of(job, load))

  // The picture zooms out for a tall arm, then for an outline, and last for a tool that won't fit.
  var top = headroom.top_for(load)
  if answer is not none { top = max(top, subject.top_to_fit(margin, usual_width)) }
  top = headroom.raised(top, draggable.top_to_fit(least_margin, usual_width))

  // It starts on the whole yard, and each move from there overrules the one before.
  width = headroom.width_at(top, usual_width)
  var left = whole_yard.centered(width)
  left = subject.brought_into_view(left, width, margin)
  left = draggable.brought_into_view(left, width, least_margin)
  Shot { left, top }
}

// An outline's tools are all on the trailer, which stands in for them.
fn outline_of(answer: Answer?) -> List<Shape> {
  if answer is some(it) { it.digger_shapes() + rig.trailer_shapes } else { [] }
}

// All of the job's tools, aboard or not.
fn tools_of(job: Job, load: Load) -> List<Shape> {
  claim every tool in job.tools() {
    every shape in tool.shapes(placing.spot_of(load, tool)) { result.has(shape) }
  }

  job.tools().flat_map(tool => tool.shapes(placing.spot_of(load, tool)))
}

// On the road, what's ahead stays in view, unless that would cut off the tail before it arrives.
pub fn on_road(load: Load, has_arrived: Bool, usual_width: Int) -> Shot {
  top = headroom.top_for(load)
  ahead = rig_and_road_ahead.centered(headroom.width_at(top, usual_width))
  tail = min(stretch_of(load.cargo().map(solid => solid.shape)).left, rig.deck.left)
  Shot { left: if has_arrived { ahead } else { min(ahead, tail - margin) }, top }
}

fn stretch_of(shapes: [Shape]) -> Stretch {
  claim every shape in shapes { result.left <= shape.left and shape.right <= result.right }

  Stretch {
    left: shapes.map(shape => shape.left).min() else 0,
    right: shapes.map(shape => shape.right).max() else 0,
  }
}

// The top at which the picture is wide enough for this stretch, with some room at each side.
fn Stretch.top_to_fit(self, room: Int, usual_width: Int) -> Int {
  headroom.top_to_span(@right - @left + 2 * room, usual_width)
}

// The left edge of a picture that's centered on this stretch, or shows its front if it won't fit.
fn Stretch.centered(self, width: Int) -> Int {
  max((@left + @right - width) / 2, @right + margin - width)
}

// Moves a picture's left edge as little as it can to show this stretch, with some room at each
// side. If the stretch won't fit, this shows its left end.
fn Stretch.brought_into_view(self, edge: Int, width: Int, room: Int) -> Int {
  min(max(edge, @right + room - width), @left - room)
}
