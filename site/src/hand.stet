// Dragging in the picture. A part of the digger follows the pointer as far as it's free to, and a
// tool is carried in front of everything until it's let go.
import ./game
import ./rules/grip { Handle }
import ./rules/placing
import ./rules/pose { Pose }
import ./rules/shape { Point }
import ./rules/tools { Spot, Tool }
import ./saving

// A press that strays no further than this is a tap.
const tap_reach = 200

data Hold { pointer: Int, handle: Handle, pose: Pose, from: Point, to: Point, is_tap: Bool = true }

var held: Hold? = none

pub live is_holding = @held is not none

// A tool in the air. It goes back to the yard if it's let go in front of the trailer's wheels.
pub data Carried { tool: Tool, spot: Spot, is_over_yard: Bool, landing: Spot? }

pub live carried: Carried? = if @held is some(hold) { carried_by(hold) } else { none }

fn carried_by(hold: Hold) -> Carried? {
  :tool(tool) = hold.handle else return none
  if hold.is_tap { return none }
  home = placing.spot_of(game.load, tool)
  spot = Spot { ..home, x: home.x + hold.to.x - hold.from.x, y: home.y + hold.to.y - hold.from.y }
  middle = tool.middle(spot)
  is_over_yard = middle.y < 0
  landing = if is_over_yard {
    none
  } else {
    placing.landing(game.load, tool, middle.x, spot.is_upright)
  }

  Carried { tool, spot, is_over_yard, landing }
}

pub fn grab(pointer: Int, at: Point) {
  if @held is not none or game.is_on_road { return }
  handle = grip.handle_at(game.load, game.job.tools(), at) else return
  @held = Hold { pointer, handle, pose: game.load.pose, from: at, to: at }
}

pub fn move(pointer: Int, to: Point) {
  hold = held_by(pointer) else return

  // A finger that only presses harder is reported as having moved.
  if to == hold.to { return }
  is_near = max((to.x - hold.from.x).abs(), (to.y - hold.from.y).abs()) <= tap_reach
  is_tap = hold.is_tap and is_near
  if hold.handle is :lever(lever) {
    game.aim(lever, grip.dragged_setting(hold.pose, lever, hold.from, to))
  } else if not is_tap {
    game.clear_notice()
  }

  @held = Hold { ..hold, to, is_tap }
}

pub fn let_go(pointer: Int) {
  hold = held_by(pointer) else return
  @held = none
  if carried_by(hold) is some(Carried { tool, is_over_yard, landing, .. }) {
    if is_over_yard { game.unload(tool) } else { game.stow(tool, landing) }
  } else if hold.handle is :tool(tool) {
    tap(tool)
  }
}

// A tap loads a tool, or tips one that's already aboard.
fn tap(tool: Tool) {
  if game.load.spots.has(tool) {
    game.stow(tool, placing.tipped_spot_nearby(game.load, tool))
  } else {
    game.stow(tool, placing.first_spot(game.load, tool))
  }
}

// The browser took the pointer away, so a tool stays where it was and the digger stops.
pub fn cancel(pointer: Int) {
  hold = held_by(pointer) else return
  @held = none
  if hold.handle is :lever(lever) { game.halt(lever) }
}

fn held_by(pointer: Int) -> Hold? {
  if @held?.pointer == pointer { @held } else { none }
}

// A second finger can press a button while the first is still dragging. A drag is measured from
// where things stood when it began, so it ends if anything but a lever moves them.
task drop_when_yard_changes {
  restart on saving.loads_begun, game.is_on_road, game.load.pose.facing, game.load.spots

  @held = none
}
