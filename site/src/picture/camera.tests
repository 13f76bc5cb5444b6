import json
import random
import test_tabs { BrowserTab, css, wait }
import ../player {
  amounts, begin_drag_on_screen, bend, choose_from_board, drag, drive_to, job_tag, numbers_in,
  open_game, resume_in, transform_of,
}
import ../rules/delivery { Layout }
import ../rules/digger
import ../rules/job { Job, all_jobs }
import ../rules/load { Load }
import ../rules/placing
import ../rules/pose { Lever, Pose, parked }
import ../rules/shape { Shape, box }
import ../rules/tools { Tool }

with test_tabs

fn is_in_picture(tab: BrowserTab, selector: Str) -> Bool {
  scene = tab.bounding_box(css("#scene"))
  tab.bounding_boxes(css(selector)).all(it => {
    scene.x <= it.x
      and it.x + it.width <= scene.x + scene.width
      and scene.y <= it.y
      and it.y + it.height <= scene.y + scene.height
  })
}

test "with the arm stretched up on the ramp, both buckets can be seen and dragged" {
  set_time_limit(120s)
  (across, down) = each((1280, 800), (390, 800))
  tab = open_game()
  tab.resize(across, down)
  drive_to(tab, -100)
  bend(tab, "Boom", 60)
  bend(tab, "Stick", -50)
  bend(tab, "Bucket", 10)
  expect amounts(tab).has("7.10 m")
  expect is_in_picture(tab, ".bucket") and is_in_picture(tab, ".knob")
  expect is_in_picture(tab, "#scene .for-small_bucket")

  begin_drag_on_screen(tab, ".knob.for-bucket", 0.0, 25.0)
  tab.pointer_up()
  wait(3s)
  expect (tab.value("Bucket").to_int() else panic("a slider holds a number")) < -40
  expect ["Drive", "Boom", "Stick"].map(lever => tab.value(lever)) == ["-100", "240", "-200"]

  begin_drag_on_screen(tab, "#scene .for-small_bucket", 20.0, -20.0)
  expect tab.count(css(".carried .for-small_bucket")) == 1
}

test "on a phone, the picture follows the digger from the ground to the trailer" {
  tab = open_game()
  tab.resize(390, 800)
  wait(1s)
  scene = tab.bounding_box(css("#scene"))
  expect tab.bounding_box(css(".digger")).x >= scene.x
  drive_to(tab, 300)
  truck = tab.bounding_box(css(".tractor"))
  expect tab.bounding_box(css(".trailer")).x >= scene.x and truck.x + truck.width <= scene.width
}

test "on a phone, a tool that's loaded far from an arm that's past the tail can be dragged back" {
  set_time_limit(120s)
  tab = open_game()
  tab.resize(390, 800)
  choose_from_board(tab, 12)
  drive_to(tab, 155)
  tab.click("Turn round")
  for (joint, degrees) in [("Bucket", 10), ("Stick", -50), ("Boom", 10)] {
    bend(tab, joint, degrees)
  }

  tab.click("Load the big bucket")
  expect tab.texts(css(".strip strong")) == ["10,941 kg", "2,454 kg", "3,455 kg"]
  wait(3s)
  expect is_in_picture(tab, ".digger") and is_in_picture(tab, "#scene .for-big_bucket")
  begin_drag_on_screen(tab, "#scene .for-big_bucket", -30.0, 65.0)
  tab.pointer_up()
  expect tab.is_visible("0 of 1 aboard")
}

test "on a phone, all four tools show before the digger is driven aboard, loaded or not" {
  set_time_limit(120s)
  tab = open_game()
  tab.resize(360, 640)
  choose_from_board(tab, 6)
  wait(3s)
  expect tab.count(css("#scene .tool")) == 4 and is_in_picture(tab, "#scene .tool")
  tab.click("Load the big bucket")
  wait(3s)
  expect tab.is_visible("1 of 4 aboard") and is_in_picture(tab, ".digger, #scene .tool")
}

// The part of the yard that the picture shows.
fn shown(tab: BrowserTab) -> Shape {
  size = numbers_in(tab, "#scene", "viewBox").map(nearest)
  corner = numbers_in(tab, ".world", "transform").map(nearest)
  box(-corner[0], corner[1] - size[3], size[2] - corner[0], corner[1])
}

fn is_within(inner: Shape, outer: Shape) -> Bool {
  outer.left <= inner.left
    and inner.right <= outer.right
    and outer.bottom <= inner.bottom
    and inner.top <= outer.top
}

fn things_to_drag(job: Job, load: Load) -> List<Shape> {
  digger.solids(load.pose).map(solid => solid.shape)
    + job.tools().flat_map(tool => tool.shapes(placing.spot_of(load, tool)))
}

fn span_of(pieces: [Shape]) -> Int {
  (pieces.map(it => it.right).max() else 0) - (pieces.map(it => it.left).min() else 0)
}

// With its white rim, a knob reaches 243 from its middle.
fn drawn_knob(tab: BrowserTab, pose: Pose, lever: Lever) -> Shape {
  at = numbers_in(tab, ".knob.for-{lever.name}", "transform").map(nearest)
  middle = digger.in_yard(pose, Point { x: at[0], y: at[1] })
  box(middle.x - 243, middle.y - 243, middle.x + 243, middle.y + 243)
}

// Each lever is at its greatest half of the time, since that's where the arm reaches furthest.
fn random_setting(edit rng: random.Rng, lever: Lever) -> Int {
  if rng.below(2) == 0 { lever.most } else { rng.between(lever.least, lever.most) }
}

fn random_empty_load(edit rng: random.Rng) -> Load {
  loop {
    is_on_ramp = rng.below(2) == 0
    pose = Pose {
      drive: if is_on_ramp { rng.between(-300, 100) } else { random_setting(edit rng, :drive) },
      boom: random_setting(edit rng, :boom),
      stick: random_setting(edit rng, :stick),
      bucket: random_setting(edit rng, :bucket),
      facing: if rng.below(4) == 0 { :backward } else { :forward },
    }

    if Load.posed(pose) is some(load) { return load }
  }
}

// The arm reaches right up, right out over the cab, and right back along the ground.
pub const furthest_poses = [
  Pose { drive: -100, boom: 60 * 4, stick: -50 * 4, bucket: 10 * 4 },
  Pose { drive: 590, boom: 33 * 4, stick: -50 * 4, bucket: 10 * 4 },
  Pose { drive: -460, boom: 25 * 4, stick: -50 * 4, bucket: 10 * 4, facing: :backward },
]

test "in any pose and any window, the whole digger is in view, and as large as it can be" {
  set_time_limit(120s)
  var rng = random.new(each(1..=3))
  tab = open_game()
  windows = [(360, 740), (844, 390), (768, 1024), (1280, 720), (2560, 700)].map(
    ((across, down)) => {
      tab.resize(across, down)
      (across, down, shown(tab))
    }
  )

  extremes = furthest_poses.map(pose => Load.posed(pose) else panic("there's room"))
  for load in extremes + List.filled_by(22, _ => random_empty_load(edit rng)) {
    resume_in(tab, load.pose)
    pieces = load.cargo().map(solid => solid.shape)
      + Lever.all.map(lever => drawn_knob(tab, load.pose, lever))
    for (across, down, usual) in windows {
      tab.resize(across, down)
      picture = shown(tab)
      expect pieces.filter(piece => not is_within(piece, picture)) == []

      // The picture keeps its shape, so that the controls under it stay where they are.
      (wide, high) = (picture.right - picture.left, picture.top - picture.bottom)
      expect picture.bottom == -1900 and wide == (usual.right - usual.left) * high / 8300
      if pieces.any(piece => piece.top > 6400) {
        tools = Tool.all.flat_map(tool => tool.shapes(placing.yard_spot(tool)))
        expect tools.filter(tool => not is_within(tool, picture)) == []
      } else if span_of(things_to_drag(:farm, load)) + 600 <= usual.right - usual.left {
        expect high == 8300
      }
    }
  }
}

// Each of the job's tools is left in the yard, or put in any spot that's free.
fn with_random_tools(edit rng: random.Rng, job: Job, take load: Load) -> Load {
  for tool in job.tools() {
    if rng.below(3) > 0 and rng.choice(load.free_spots(tool, rng.below(2) == 0)) is some(spot) {
      expect load.stow(tool, spot) is none
    }
  }

  load
}

test "wherever the tools are, they and the digger are in view, and no smaller if they fit" {
  set_time_limit(120s)
  var rng = random.new(each(1..=3))
  tab = open_game()
  for _ in 0..12 {
    job = rng.choice(all_jobs) else panic("there are jobs")
    empty = random_empty_load(edit rng)
    load = with_random_tools(edit rng, job, empty)
    layouts = Map.of([job], it => (it, Layout { pose: load.pose, spots: load.spots }))
    tab.store(:local, "loads", json.encode(layouts))
    tab.reload()
    choose_from_board(tab, job.number())
    expect tab.is_visible("{load.spots.size} of {job.tools().size} aboard")
    pieces = things_to_drag(job, load)
    knobs = Lever.all.map(lever => drawn_knob(tab, load.pose, lever))
    for has_outline in [false, true] {
      if has_outline { tab.click("Show me") }
      for (across, down, usual_width) in [
        (360, 640, 14_200), (600, 650, 15_809), (768, 1024, 20_000),
      ] {
        tab.resize(across, down)
        picture = shown(tab)
        expect (pieces + knobs).filter(piece => not is_within(piece, picture)) == []
        if not has_outline and load.height() <= 6400 and span_of(pieces) + 600 <= usual_width {
          expect picture.right - picture.left == usual_width
        }
      }
    }
  }
}

test "the picture holds still during a drag, and zooms out and back in once it's over" {
  set_time_limit(120s)
  tab = open_game()
  resume_in(tab, Pose { drive: -100, boom: 40 * 4, stick: -50 * 4, bucket: 10 * 4 })
  (usual, coach) = (shown(tab), tab.bounding_box(css(".coach")))
  expect usual.top == 6400
  begin_drag_on_screen(tab, ".knob.for-boom", -80.0, -20.0)
  wait(2s)
  expect tab.value("Boom") == "240" and shown(tab) == usual
  tab.pointer_up()
  wait(3s)
  expect is_in_picture(tab, ".bucket")
  expect (tab.bounding_box(css(".coach")).y - coach.y).abs() < 0.1

  // The tool goes just where it does at the usual size.
  drag(tab, [(3000, -1500), (5000, 2500)])
  expect transform_of(tab, "#scene .for-small_bucket") == "translate(4700 900) rotate(0.000)"

  bend(tab, "Boom", 40)
  expect shown(tab) == usual
}

test "on a phone, job 12's whole outline and its axles show without scrolling" {
  set_time_limit(120s)
  tab = open_game()
  tab.resize(390, 800)
  choose_from_board(tab, 12)
  wait(3s)
  usual = shown(tab)
  tab.click("Show me")
  wait(3s)
  expect job_tag(tab) == "Job 12: Balance" and tab.count(css(".silhouette")) == 2
  expect [".silhouette", ".digger", "#scene .tool"].all(it => is_in_picture(tab, it))
  expect tab.bounding_box(css("#outline-digger")).x < tab.bounding_box(css(".trailer")).x - 50.0

  expect tab.texts(css(".strip .reading"))
    == ["1,800 kg of 11,500", "2,908 kg of 2,100", "3,492 kg of 4,500"]
  strip = tab.bounding_box(css(".strip"))
  expect tab.bounding_box(css("h1")).y >= 0.0 and strip.y + strip.height < 800.0
  expect not tab.overflows_horizontally(css("html"))

  tab.click("Show me")
  wait(3s)
  expect shown(tab) == usual
}

test "every job's outline is in view, with the tools and the digger, wherever that is" {
  set_time_limit(120s)
  pose = each(parked, furthest_poses[0], furthest_poses[1], furthest_poses[2])
  tab = open_game()
  loads = json.encode(Map.of(all_jobs, job => (job, Layout { pose })))
  for key in ["loads", "later_loads"] { tab.store(:local, key, loads) }
  tab.reload()
  for job in all_jobs {
    choose_from_board(tab, job.number())
    tab.click("Show me")
    expect tab.value("Drive") == "{pose.drive}"
    var pieces = (digger.solids(pose) + digger.solids(job.answer().pose)).map(solid => solid.shape)
    for tool, spot in job.answer().spots {
      pieces.append(tool.shapes(spot) + tool.shapes(placing.yard_spot(tool)))
    }

    for (across, down) in [(360, 740), (768, 1024)] {
      tab.resize(across, down)
      picture = shown(tab)
      expect pieces.filter(piece => not is_within(piece, picture)) == []
    }
  }
}
