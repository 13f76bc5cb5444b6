// Chooses a spot for a tool, from a rough idea of where the player wants it. The load has the last
// word on whether it fits.
import ./load { Load }
import ./tools { Spot, Tool }

// A tool that's dropped or tapped hops at most this far to find room.
const longest_hop = 1400

// Standing a tool up or laying it down, unasked, counts as a hop of this length.
const cost_of_tipping = 700

// The spot that's furthest forward, since that's least likely to be in the digger's way.
pub fn first_spot(load: Load, tool: Tool) -> Spot? {
  if load.free_spots(tool, false).last() is some(spot) { return spot }
  load.free_spots(tool, true).last()
}

// The next spot along, which may be on the far side of something.
pub fn next_spot(load: Load, tool: Tool, is_right: Bool) -> Spot? {
  from = try load.spots.get(tool)
  spots = load.free_spots(tool, from.is_upright)
  if is_right {
    spots.first_where(spot => spot.x > from.x)
  } else {
    spots.last_where(spot => spot.x < from.x)
  }
}

// The nearest spot in which the tool is the other way up. It may be far off, since the buttons have
// no other way into a gap that only takes the tool that way up.
pub fn tipped_spot(load: Load, tool: Tool) -> Spot? {
  from = try load.spots.get(tool)
  x = tool.middle(from).x
  load.free_spots(tool, not from.is_upright).min_by(spot => hop(tool, spot, x))
}

// The same, if it's close by.
pub fn tipped_spot_nearby(load: Load, tool: Tool) -> Spot? {
  (from, to) = (try load.spots.get(tool), try tipped_spot(load, tool))
  if hop(tool, to, tool.middle(from).x) <= longest_hop { to } else { none }
}

// Where a tool lands if it's let go with its middle above x.
pub fn landing(load: Load, tool: Tool, x: Int, is_upright: Bool) -> Spot? {
  spots = spots_near(load, tool, x, false) + spots_near(load, tool, x, true)
  spots.min_by(spot => {
    hop(tool, spot, x) + if spot.is_upright == is_upright { 0 } else { cost_of_tipping }
  })
}

fn spots_near(load: Load, tool: Tool, x: Int, is_upright: Bool) -> List<Spot> {
  load.free_spots(tool, is_upright).filter(spot => hop(tool, spot, x) <= longest_hop)
}

fn hop(tool: Tool, spot: Spot, x: Int) -> Int { (tool.middle(spot).x - x).abs() }

// Where each tool lies in the yard, in a row in front of the trailer.
pub table yard_spot(tool: Tool) -> Spot {
  :big_bucket   => Spot { x: -300, y: -1750 }
  :small_bucket => Spot { x: 2700, y: -1750 }
  :breaker      => Spot { x: 4000, y: -1750 }
  :drill        => Spot { x: 6000, y: -1750 }
}

pub fn spot_of(load: Load, tool: Tool) -> Spot { load.spots.get(tool) else yard_spot(tool) }
