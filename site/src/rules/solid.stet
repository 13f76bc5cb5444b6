// A solid is a convex piece of some part. This says which of them may share any space.
import ./shape { Shape, are_apart }
import ./tools { Tool }

pub type Part =
  | ground
  | ramp
  | truck
  | trailer
  | wheel
  | tracks
  | body
  | boom
  | stick
  | bucket
  | tool(Tool)

pub type Pin = boom | stick | bucket

// A piece that's fastened at one of the arm's joints names that joint's pin.
pub data Solid { part: Part, shape: Shape, pin: Pin? = none }

// Only the pieces of one part may overlap, and the pieces that share a pin, as a hinge's leaves do.
pub fn may_overlap(a: Solid, b: Solid) -> Bool {
  a.part == b.part or (a.pin is not none and a.pin == b.pin)
}

pub fn collide(a: Solid, b: Solid) -> Bool {
  spec share_a_pin = any pin: Pin { a.pin == pin and b.pin == pin }
  claim result == (a.part != b.part and not share_a_pin and not are_apart(a.shape, b.shape))

  not may_overlap(a, b) and not are_apart(a.shape, b.shape)
}

pub spec fn are_all_clear(solids: [Solid]) -> Bool {
  every later in 0..solids.size {
    every earlier in 0..later { not collide(solids[later], solids[earlier]) }
  }
}

pub data Collision { mover: Part, obstacle: Part }

// List the things that stand still first, since the later of the two is named as the mover.
pub fn first_collision(solids: [Solid]) -> Collision? {
  claim (result is none) == are_all_clear(solids)
  claim if result is some(hit) {
    any a in solids {
      any b in solids {
        a.part == hit.mover and b.part == hit.obstacle and collide(a, b)
      }
    }
  }

  for later, mover in solids {
    if solids[..later].first_where(other => collide(mover, other)) is some(other) {
      return Collision { mover: mover.part, obstacle: other.part }
    }
  }

  none
}
