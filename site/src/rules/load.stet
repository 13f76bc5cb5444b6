// The digger and its tools, as they've been arranged so far.
import ./digger
import ./pose { Lever, Pose, parked }
import ./rig
import ./scales { AxleWeights, Mass }
import ./shape { Point, Shape, are_apart, polygon }
import ./solid { Collision, Part, Solid, are_all_clear, collide, first_collision }
import ./tools { Spot, Tool }

// Tools are offered spots this many millimeters apart.
const spot_spacing = 50

// A tool that has no spot is still lying in the yard.
pub type Load { pub readonly pose: Pose, pub readonly spots: Map<Tool, Spot> }
  // No part is inside another.
  claim are_all_clear(all_solids(@pose, @spots))

  // No tool hangs in the air, or over an edge.
  claim every tool, spot in @spots { is_supported(tool, spot) }

pub type Refusal = at_limit(Lever) | blocked(Collision) | on_ramp | unsupported | on_road

pub fn Load.new() -> Load {
  claim result.pose == parked and result.spots.is_empty()

  Load.posed(parked) else panic("the digger is parked badly")
}

// A load with no tools yet, or none if the digger has no room to be in that pose.
pub fn Load.posed(pose: Pose) -> Load? {
  claim if result is some(load) { load.pose == pose and load.spots.is_empty() }

  spots = Map<Tool, Spot>()
  if first_collision(all_solids(pose, spots)) is not none { return none }
  Load { pose, spots }
}

// Every piece of the digger, and every piece of each tool that's aboard.
pub spec fn is_cargo(solid: Solid, pose: Pose, spots: Map<Tool, Spot>) -> Bool {
  digger.solids(pose).has(solid) or any tool, spot in spots { is_piece_of(solid, tool, spot) }
}

spec fn is_piece_of(solid: Solid, tool: Tool, spot: Spot) -> Bool {
  solid.part == :tool(tool) and solid.pin is none and tool.shapes(spot).has(solid.shape)
}

fn cargo_solids(pose: Pose, spots: Map<Tool, Spot>) -> List<Solid> {
  claim every solid: Solid { result.has(solid) == is_cargo(solid, pose, spots) }

  var solids = List<Solid>()
  for tool, spot in spots {
    invariant every solid: Solid {
      solids.has(solid)
        == any done, at in spots { not _rest.has(done) and is_piece_of(solid, done, at) }
    }

    solids.append(tool_solids(tool, spot))
  }

  solids + digger.solids(pose)
}

fn tool_solids(tool: Tool, spot: Spot) -> List<Solid> {
  claim every solid: Solid { result.has(solid) == is_piece_of(solid, tool, spot) }

  tool.shapes(spot).map(shape => Solid { part: :tool(tool), shape })
}

// The ramp is put away as soon as the tracks have left it.
fn all_solids(pose: Pose, spots: Map<Tool, Spot>) -> List<Solid> {
  spec ramp = Solid { part: :ramp, shape: rig.ramp_shape }
  claim every solid: Solid {
    result.has(solid)
      == (rig.yard_solids.has(solid)
        or is_cargo(solid, pose, spots)
        or (solid == ramp and not digger.is_aboard(pose)))
  }

  var solids = rig.yard_solids
  if not digger.is_aboard(pose) { solids.push(Solid { part: :ramp, shape: rig.ramp_shape }) }
  solids + cargo_solids(pose, spots)
}

fn is_supported(tool: Tool, spot: Spot) -> Bool {
  // The deck is 7.4 m long and 90 cm high. The step adds 2 m, at a height of 1.5 m.
  spec far_end = spot.x + tool.width(spot.is_upright)
  claim result
    == ((spot.y == 900 and 0 <= spot.x and far_end <= 7400)
      or (spot.y == 1500 and 7400 <= spot.x and far_end <= 9400))

  width = tool.width(spot.is_upright)
  rig.shelves.any(shelf => spot.y == shelf.height and shelf.left <= spot.x <= shelf.right - width)
}

// The digger and the tools that are aboard.
pub fn Load.cargo(self) -> List<Solid> {
  claim every solid: Solid { result.has(solid) == is_cargo(solid, @pose, @spots) }

  cargo_solids(@pose, @spots)
}

// Moves one lever by one notch. That's the only way to move it, so nothing can jump an obstacle.
pub fn Load.nudge(edit self, lever: Lever, is_up: Bool) -> Refusal? {
  spec next = (old @pose).moved(lever, (old @pose).setting(lever) + if is_up { 1 } else { -1 })
  claim (result is none) == (next is some(wanted) and are_all_clear(all_solids(wanted, old @spots)))
  claim (result == :at_limit(lever)) == (next is none)
  claim if result is none { next == @pose } else { identical(self, old self) }
  claim identical(@spots, old @spots)

  setting = @pose.setting(lever) + if is_up { 1 } else { -1 }
  pose = @pose.moved(lever, setting) else return :at_limit(lever)
  if first_collision(all_solids(pose, @spots)) is some(collision) { return :blocked(collision) }
  @pose = pose
  none
}

// Swings the body and the arm round to face the other way, if nothing is in their path.
pub fn Load.turn(edit self) -> Refusal? {
  spec can_swing = has_room_to_swing(all_solids(old @pose, old @spots), (old @pose).x())
  spec fits_after = are_all_clear(all_solids((old @pose).turned(), old @spots))
  claim (result is none) == (digger.is_level(old @pose) and can_swing and fits_after)
  claim if result is none { @pose == (old @pose).turned() } else { identical(self, old self) }
  claim identical(@spots, old @spots)

  if not digger.is_level(@pose) { return :on_ramp }
  pose = @pose.turned()
  if collision_in_swing(all_solids(@pose, @spots), @pose.x()) is some(collision) {
    return :blocked(collision)
  }

  if first_collision(all_solids(pose, @spots)) is some(collision) { return :blocked(collision) }
  @pose = pose
  none
}

// Whether the body and the arm can sweep round without meeting anything else.
spec fn has_room_to_swing(solids: [Solid], middle: Int) -> Bool {
  every mover in solids {
    if is_above_tracks(mover.part) { has_clear_path(mover.shape, middle, solids) }
  }
}

spec fn has_clear_path(shape: Shape, middle: Int, solids: [Solid]) -> Bool {
  every edge in shape.edges() {
    every other in solids {
      is_above_tracks(other.part) or are_apart(sweep(edge.0, edge.1, middle), other.shape)
    }
  }
}

// The claims have their own list of what swings, so that a slip in `swings` can't change them too.
spec fn is_above_tracks(part: Part) -> Bool {
  part is not (:ground | :ramp | :truck | :trailer | :wheel | :tracks | :tool(_))
}

fn collision_in_swing(solids: [Solid], middle: Int) -> Collision? {
  claim (result is none) == has_room_to_swing(solids, middle)

  for mover in solids {
    if not swings(mover.part) { continue }
    if first_in_path(mover.shape, middle, solids) is some(other) {
      return Collision { mover: mover.part, obstacle: other.part }
    }
  }

  none
}

fn first_in_path(shape: Shape, middle: Int, solids: [Solid]) -> Solid? {
  claim (result is none) == has_clear_path(shape, middle, solids)

  for (from, to) in shape.edges() {
    swept = sweep(from, to, middle)
    for other in solids {
      if not swings(other.part) and not are_apart(swept, other.shape) { return other }
    }
  }

  none
}

fn swings(part: Part) -> Bool { part is :body | :boom | :stick | :bucket }

// Seen from the side, a swing slides each edge across to its mirror image.
fn sweep(from: Point, to: Point, middle: Int) -> Shape {
  claim every end in [from, to] {
    result.corners.has(end)
      and any mirror in result.corners { mirror.y == end.y and mirror.x + end.x == 2 * middle }
  }

  // It reaches no further than the ends do.
  claim every corner in result.corners {
    any end in [from, to] {
      corner.y == end.y and (corner.x - middle).abs() == (end.x - middle).abs()
    }
  }

  (from_reach, to_reach) = ((from.x - middle).abs(), (to.x - middle).abs())
  polygon([
    (middle - from_reach, from.y), (middle + from_reach, from.y),
    (middle + to_reach, to.y), (middle - to_reach, to.y),
  ])
}

// Tools are lifted in from the side of the trailer, so they need no clear path to their spot.
pub fn Load.stow(edit self, tool: Tool, spot: Spot) -> Refusal? {
  claim (result is none)
    == (is_supported(tool, spot)
      and are_all_clear(all_solids(old @pose, with_tool(old @spots, tool, spot))))
  claim if result is none { @spots.get(tool) == spot } else { identical(self, old self) }
  claim every other: Tool {
    other == tool or @spots.get(other) == (old @spots).get(other)
  }

  claim @pose == old @pose

  if not is_supported(tool, spot) { return :unsupported }
  spots = with_tool(@spots, tool, spot)
  if first_collision(all_solids(@pose, spots)) is some(collision) { return :blocked(collision) }
  @spots = spots
  none
}

fn with_tool(spots: Map<Tool, Spot>, tool: Tool, spot: Spot) -> Map<Tool, Spot> {
  claim every other: Tool {
    result.get(other) == if other == tool { some(spot) } else { spots.get(other) }
  }

  var changed = spots
  changed[tool] = spot
  changed
}

pub fn Load.unload(edit self, tool: Tool) {
  claim not @spots.has(tool)
  claim every other: Tool {
    other == tool or @spots.get(other) == (old @spots).get(other)
  }

  claim @pose == old @pose

  var spots = @spots
  _ = spots.swap_remove(tool)
  if first_collision(all_solids(@pose, spots)) is not none { panic("unloading only makes room") }
  @spots = spots
}

// Every spot where a tool would fit, from the tail of the trailer forward.
pub fn Load.free_spots(self, tool: Tool, is_upright: Bool) -> List<Spot> {
  solids = all_solids(@pose, @spots)
  var spots = List<Spot>()
  for shelf in rig.shelves {
    for x in shelf.left..=shelf.right - tool.width(is_upright) by spot_spacing {
      spots.push(Spot { x, y: shelf.height, is_upright })
    }
  }

  spots.filter(spot => {
    not tool_solids(tool, spot).any(piece => solids.any(other => collide(piece, other)))
  })
}

// The trailer, and everything that it carries.
pub fn Load.towed_masses(self) -> List<Mass> {
  claim every tool, spot in @spots { result.has(Mass { kg: tool.kg, x: tool.middle(spot).x }) }
  spec digger_kg = result.sum(mass => mass.kg) - 3000 - @spots.keys().sum(tool => tool.kg)
  claim 0 <= digger_kg <= 8000 and (if digger.is_aboard(@pose) { digger_kg == 8000 })

  tool_masses = @spots.map((tool, spot) => Mass { kg: tool.kg, x: tool.middle(spot).x })
  [rig.trailer_mass] + digger.masses(@pose) + tool_masses
}

pub fn Load.total_kg(self) -> Int {
  // The truck weighs 5,200 kg, the trailer 3,000 and the digger 8,000. Each tool counts once.
  spec without_digger = 5200 + 3000 + @spots.keys().sum(tool => tool.kg)
  claim if digger.is_aboard(@pose) { result == without_digger + 8000 }
  claim without_digger <= result <= without_digger + 8000
  claim result == rig.truck_mass.kg + @towed_masses().sum(mass => mass.kg)

  rig.truck_mass.kg + scales.total_kg(@towed_masses())
}

pub fn Load.axle_weights(self) -> AxleWeights {
  claim result.trailer + result.drive + result.front == @total_kg()
  claim scales.is_balanced(result, rig.truck_mass, @towed_masses())

  scales.weigh(rig.truck_mass, @towed_masses())
}

// The height of the highest point, on a flat road. The truck's own cab counts too.
pub fn Load.height(self) -> Int {
  claim every solid in @cargo() {
    every corner in solid.shape.corners { corner.y <= result }
  }

  // The truck's roof is 2.95 m high, and any greater height is one that the cargo really reaches.
  claim result >= 2950
  claim result == 2950 or any solid in @cargo() {
    any corner in solid.shape.corners { corner.y == result }
  }

  max(rig.cab_shape.top, @cargo().map(solid => solid.shape.top).max() else 0)
}
