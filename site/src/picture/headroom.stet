// How far up the picture has to go.
import ../rules/load { Load }

pub const usual_top = 6400

// The sky above a tall arm comes in gradually, so that one more notch never makes the picture jump.
const most_sky = 600

pub fn top_for(load: Load) -> Int {
  claim every solid in load.cargo() {
    every corner in solid.shape.corners { corner.y <= result }
  }

  claim if load.height() <= 6400 { result == 6400 } else { result <= load.height() + 600 }

  excess = max(load.height() - usual_top, 0)
  usual_top + excess + min(excess, most_sky)
}
