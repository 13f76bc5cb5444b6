// Reads the picture back, and compares it with what the rules treat as solid.
import test_tabs { BrowserTab, css, wait }
import ../player {
  bend, choose_from_board, choose_job, drive_to, load_for_farm, make_trip, numbers_in, open_game,
  transform_of,
}
import ../rules/helpers { made_with_buttons }
import ../rules/job { Job }
import ../rules/load { Load }
import ../rules/pose { Facing, Pose }
import ../rules/shape { Shape }
import ../rules/solid { Part, Solid }
import ../rules/tools { Tool }

with test_tabs

type Corners = List<(F64, F64)>

// Applies an element's transform, as a browser would.
fn through(tab: BrowserTab, selector: Str, corners: Corners) -> Corners {
  [right, up, degrees] = numbers_in(tab, selector, "transform")[..] else panic("it isn't placed")
  (cos, sin) = (degrees.to_radians().cos(), degrees.to_radians().sin())
  corners.map(((x, y)) => (right + x * cos - y * sin, up + x * sin + y * cos))
}

// The polygons that are directly inside a group.
fn polygons_in(tab: BrowserTab, group: Str) -> List<Corners> {
  List.filled_by(tab.count(css("{group} > polygon")), i => {
    numbers = numbers_in(tab, "{group} > polygon:nth-of-type({i + 1})", "points")
    List.filled_by(numbers.size / 2, at => (numbers[2 * at], numbers[2 * at + 1]))
  })
}

fn placed_polygons_in(tab: BrowserTab, group: Str) -> List<Corners> {
  polygons_in(tab, group).map(corners => through(tab, group, corners))
}

// The rules round to the millimeter at each of up to two frames, and the picture doesn't.
fn coincide(drawn: Corners, shape: Shape) -> Bool {
  drawn.size == shape.corners.size and drawn.all(((x, y)) => {
    shape.corners.any(at => (F64(at.x) - x).hypot(F64(at.y) - y) < 1.5)
  })
}

// Everything that's drawn is solid, and everything that's solid is drawn.
fn expect_same(drawn: [Corners], shapes: [Shape]) {
  expect not drawn.is_empty()
  expect drawn.filter(corners => not shapes.any(shape => coincide(corners, shape))) == []
  expect shapes.filter(shape => not drawn.any(corners => coincide(corners, shape))) == []
}

fn shapes_of(solids: [Solid], part: Part) -> List<Shape> {
  solids.filter(solid => solid.part == part).map(solid => solid.shape)
}

// A ram is as long as its rod, and as thick as its barrel.
fn drawn_ram(tab: BrowserTab, number: Int) -> Corners {
  group = ".upper > g:nth-of-type({number})"
  length = numbers_in(tab, "{group} > .rod", "width")[0]
  low = numbers_in(tab, "{group} > .rubber", "y")[0]
  high = low + numbers_in(tab, "{group} > .rubber", "height")[0]
  through(tab, group, [(0.0, low), (length, low), (length, high), (0.0, high)])
}

test "each part of the digger is drawn just where it's solid, on the ramp and on the deck" {
  (drive, facing) = each((-100, Facing.forward), (300, Facing.forward), (300, Facing.backward))
  tab = open_game()
  drive_to(tab, drive)
  if facing == :backward { tab.click("Turn round") }
  bend(tab, "Boom", 52)
  bend(tab, "Stick", -113)
  bend(tab, "Bucket", -21)
  solids = digger.solids(Pose { drive, boom: 52 * 4, stick: -113 * 4, bucket: -21 * 4, facing })

  mirror = if tab.count(css(".upper.backward")) == 1 { -1.0 } else { 1.0 }
  (part, drawn) = match each("tracks", "body", "boom", "stick", "bucket") {
    "tracks" => (Part.tracks, polygons_in(tab, ".digger .tracks"))
    "body" => (Part.body, polygons_in(tab, ".digger .body"))
    "boom" => (Part.boom, placed_polygons_in(tab, ".boom") + [drawn_ram(tab, 1), drawn_ram(tab, 2)])
    "stick" => (Part.stick, placed_polygons_in(tab, ".stick") + [drawn_ram(tab, 3)])
    else => (Part.bucket, placed_polygons_in(tab, ".bucket"))
  }

  expect_same(
    drawn.map(corners => through(tab, ".digger", corners.map(((x, y)) => (x * mirror, y)))),
    shapes_of(solids, part),
  )
}

test "the style sheet mirrors the digger about the middle of its tracks" {
  tab = open_game()
  tab.set_reduced_motion(true)
  drive_to(tab, 300)
  tracks = tab.bounding_box(css(".tracks > polygon"))
  before = tab.bounding_box(css(".bucket"))
  tab.click("Turn round")
  wait(1s)
  after = tab.bounding_box(css(".bucket"))
  expect ((before.x + after.x + after.width) - (2.0 * tracks.x + tracks.width)).abs() < 1.0
  expect (before.y - after.y).abs() < 1.0
}

test "the truck, the trailer and the trailer's wheel are drawn just where they're solid" {
  tab = open_game()
  expect_same(polygons_in(tab, ".tractor > .truck"), shapes_of(rig.yard_solids, :truck))
  expect_same(polygons_in(tab, ".trailer"), shapes_of(rig.yard_solids, :trailer))
  expect_same(polygons_in(tab, ".ramp"), [rig.ramp_shape])

  // A wheel counts as the square around it. Its tire has a stroke that's 28 wide.
  hub = numbers_in(tab, ".trailer > g", "transform")
  radius = numbers_in(tab, ".trailer .tire", "r")[0] + 14.0
  square = [(-1.0, -1.0), (1.0, -1.0), (1.0, 1.0), (-1.0, 1.0)].map(
    ((x, y)) => (hub[0] + x * radius, hub[1] + y * radius)
  )
  expect_same([square], shapes_of(rig.yard_solids, :wheel))
}

test "each tool is drawn just where it's solid, lying or upright" {
  tool = each(Tool.all)
  name = tool.label.lower_ascii()
  group = "#scene .for-{tool.name}"
  tab = open_game()
  choose_job(tab, "Dino dig")
  tab.click("Load the {name}")
  var load = Load()
  expect load.stow(tool, placing.first_spot(load, tool) else panic("there's room")) is none
  expect_same(placed_polygons_in(tab, group), shapes_of(load.cargo(), :tool(tool)))

  tab.click("Stand the {name} up")
  expect load.stow(tool, placing.tipped_spot(load, tool) else panic("there's room")) is none
  expect_same(placed_polygons_in(tab, group), shapes_of(load.cargo(), :tool(tool)))
}

test "the outline is drawn just where the answer's digger and tools would be solid" {
  job = Job.later(each(12, 19))
  tab = open_game()
  choose_from_board(tab, job.number())
  tab.click("Show me")
  cargo = made_with_buttons(job.answer()).cargo()
  pieces = cargo.filter(solid => solid.part is not :tool(_)).map(solid => solid.shape)
  expect_same(polygons_in(tab, "#outline-digger"), pieces)
  for tool in job.tools() {
    expect_same(polygons_in(tab, "#outline-{tool.name}"), shapes_of(cargo, :tool(tool)))
  }
}

test "a bridge and a hump are drawn as wide and as high as they're solid" {
  tab = open_game()
  choose_job(tab, "Quarry")

  // The quarry's second bridge is at 80 m. Its deck is the lowest 1.2 m of it, below the traffic.
  bridge = ".obstacle[transform='translate(80000 0)']"
  solid = Job.quarry.route().obstacles[3].shapes()[0]
  expect numbers_in(tab, "{bridge} .span", "transform") == [0.0, F64(solid.bottom)]
  expect numbers_in(tab, "{bridge} .brick", "x") == [F64(solid.left - 80_000)]
  expect numbers_in(tab, "{bridge} .brick", "width") == [F64(solid.right - solid.left)]

  // A hump's side is drawn at the near edge of the road, 42 cm below the wheels.
  hump = Job.quarry.route().obstacles[1].shapes()[0]
  expect_same(polygons_in(tab, ".obstacle[transform='translate(46000 0)']"), [
    hump.moved(-46_000, -420),
  ])
}

test "the first job points at the digger, then at the tool, and then at nothing" {
  tab = open_game()
  expect transform_of(tab, ".drag-me") == "translate(-4600 2300)"
  drive_to(tab, 300)
  expect transform_of(tab, ".drag-me") == "translate(3425 -1140)"
  tab.click("Load the small bucket")
  expect tab.count(css(".drag-me")) == 0
}

// How many are in the truck, and how many in the digger.
fn drivers(tab: BrowserTab) -> (Int, Int) {
  (tab.count(css(".tractor .driver")), tab.count(css(".digger .driver")))
}

test "nobody rides in the digger, on the road or at the farm" {
  tab = open_game()
  load_for_farm(tab)
  expect drivers(tab) == (1, 1)
  tab.click("Go!")
  always(() => drivers(tab) == (1, 0), () => wait(20s))
  tab.click("Next job")
  expect drivers(tab) == (1, 1)
}

test "the digger's driver stays for a Go that's refused, and is back in the yard after a crash" {
  tab = open_game()
  drive_to(tab, 300)
  tab.click("Go!")
  expect drivers(tab) == (1, 1)
  tab.click("Load the small bucket")
  make_trip(tab)
  expect tab.count(css(".crash")) == 1 and drivers(tab) == (1, 0)
  tab.click("Back to the yard")
  expect drivers(tab) == (1, 1)
}
