// A load that does a job, and whether the player's load is a copy of it.
import ./digger
import ./pose { Facing, Lever, Pose, notches_per_degree }
import ./rig
import ./shape { Shape }
import ./tools { Spot, Tool }

// It only describes a load, so it weighs nothing and blocks nothing.
pub data Answer { pose: Pose, spots: Map<Tool, Spot> }

// `arm` is the boom, the stick and the bucket, in degrees.
pub fn Answer.new(
  facing: Facing,
  drive: Int,
  arm: (Int, Int, Int),
  spots: [(Tool, Spot)],
) -> Answer {
  pose = Pose {
    drive,
    boom: arm.0 * notches_per_degree,
    stick: arm.1 * notches_per_degree,
    bucket: arm.2 * notches_per_degree,
    facing,
  }

  Answer { pose, spots: Map.of(spots, entry => entry) }
}

// The arm curled as tightly as it goes, and right down.
pub const usual_fold = (6, -150, -120)

pub fn lying(tool: Tool, x: Int) -> (Tool, Spot) { (tool, Spot { x, y: shelf_height(x) }) }

pub fn upright(tool: Tool, x: Int) -> (Tool, Spot) {
  (tool, Spot { x, y: shelf_height(x), is_upright: true })
}

fn shelf_height(x: Int) -> Int {
  if x < rig.step.left { rig.deck.height } else { rig.step.height }
}

pub fn Answer.digger_shapes(self) -> List<Shape> { digger.solids(@pose).map(solid => solid.shape) }

// Whether a lever's slider shows the answer's setting. A slider shows its nearest step, or the
// upper of two that are as near. Asking for more would shut out a lever that has stopped between
// steps, since the buttons move it by whole ones.
pub fn Answer.is_on_mark(self, pose: Pose, lever: Lever) -> Bool {
  spec miss = pose.setting(lever) - @pose.setting(lever)
  claim result == if lever == :drive { -2 <= miss <= 2 } else { -2 <= miss <= 1 }

  -lever.slider_step() <= 2 * (pose.setting(lever) - @pose.setting(lever)) < lever.slider_step()
}

pub fn Answer.has_digger_at(self, pose: Pose) -> Bool {
  claim result == (pose.facing == @pose.facing and every lever: Lever { @is_on_mark(pose, lever) })

  // An exact copy counts, and nothing does that's out by more than 2 cm or half a degree.
  claim if pose == @pose { result }
  claim if result {
    every lever: Lever { (pose.setting(lever) - @pose.setting(lever)).abs() <= 2 }
  }

  pose.facing == @pose.facing and Lever.all.all(lever => @is_on_mark(pose, lever))
}
