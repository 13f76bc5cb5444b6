// What a player does and sees, for the page's tests.
import json
import test_tabs { BrowserTab, css, open_blank_tab, wait }
import ./rules/answer { Answer }
import ./rules/helpers { shortcut_from_deck }
import ./rules/pose { Pose }
import ./rules/tools { Tool }

// Ten frames a second is enough to move everything at its full speed. The sound is off, since only
// a real browser has any.
pub fn open_game(browser: Str = "tab", has_touch: Bool = false) -> BrowserTab {
  tab = open_blank_tab(browser: browser)
  if has_touch { tab.add_touch_screen() }
  tab.store(:local, "muted", "true")
  tab.visit("/")
  tab.set_frame_rate(10)
  tab
}

// Reloads the page with the farm's digger in a pose, which is much quicker than driving it there.
pub fn resume_in(tab: BrowserTab, pose: Pose) {
  tab.store(:local, "loads", `[["farm",{"pose":POSE}]]`.replace("POSE", json.encode(pose)))
  tab.reload()
  tab.set_frame_rate(10)
}

pub fn advice(tab: BrowserTab) -> Text { tab.texts(css(".coach p")).join("") }

// What each gauge says, such as "1,800 kg of 9,000".
pub fn readings(tab: BrowserTab) -> List<Text> { tab.texts(css(".gauge .reading")) }

// The same without the limits, such as "1,800 kg".
pub fn amounts(tab: BrowserTab) -> List<Text> { tab.texts(css(".gauge strong")) }

// The number in a weight such as "1,800 kg", or in a limit, which is shown with no unit.
pub fn figure_in(weight: Str, unit: Str = "kg") -> Int {
  weight.replace(",", "").replace(unit, "").trim().to_int() else panic("a weight is a whole number")
}

// The weights that some elements show. The load's height is left out.
pub fn weights(tab: BrowserTab, selector: Str, unit: Str = "kg") -> List<Int> {
  tab.texts(css(selector)).filter(text => not text.ends_with(" m")).map(it => figure_in(it, unit))
}

pub fn is_in_window(tab: BrowserTab, target: Str, across: Int, down: Int) -> Bool {
  it = tab.bounding_box(target)
  0.0 <= it.x and it.x + it.width <= F64(across) and 0.0 <= it.y and it.y + it.height <= F64(down)
}

pub fn drive_to(tab: BrowserTab, centimeters: Int) {
  tab.type("Drive", "{centimeters}")
  wait(5s)
}

pub fn bend(tab: BrowserTab, joint: Str, degrees: Int) {
  tab.type(joint, "{degrees * 4}")
  wait(4s)
}

pub fn transform_of(tab: BrowserTab, selector: Str) -> Text {
  tab.attribute(css(selector), "transform") else panic("it isn't placed by a transform")
}

// Where the tracks, the boom, the stick and the bucket are drawn.
pub fn drawn_digger(tab: BrowserTab) -> List<Text> {
  [".digger", ".boom", ".stick", ".bucket"].map(part => transform_of(tab, part))
}

// The numbers in an attribute, such as 10, 20 and 45 in "translate(10 20) rotate(45)".
pub fn numbers_in(tab: BrowserTab, selector: Str, name: Str) -> List<F64> {
  text = tab.attribute(css(selector), name) else panic("{selector} has no {name}")
  text
    .replace("(", " ")
    .replace(")", " ")
    .replace(",", " ")
    .split(' ')
    .list()
    .filter_map(word => word.to_float())
}

pub fn angle_of(tab: BrowserTab, part: Str) -> F64 { numbers_in(tab, part, "transform")[2] }

// Each slider is at its nearest step to where its part is drawn. A step is 5 cm, or one degree.
pub fn expect_true_sliders(tab: BrowserTab) {
  (boom, stick, bucket) =
    (angle_of(tab, ".boom"), angle_of(tab, ".stick"), angle_of(tab, ".bucket"))
  for (lever, drawn) in [
    ("Drive", numbers_in(tab, ".digger", "transform")[0] / 10.0),
    ("Boom", 4.0 * boom),
    ("Stick", 4.0 * (stick - boom)),
    ("Bucket", 4.0 * (bucket - stick)),
  ] {
    shown = tab.value(lever).to_float() else panic("a slider holds a number")
    expect (shown - drawn).abs() <= 2.0
  }
}

pub fn curl_arm(tab: BrowserTab, boom: Int) {
  bend(tab, "Bucket", -120)
  bend(tab, "Stick", -150)
  bend(tab, "Boom", boom)
}

// Drives aboard, loads the tool and curls the arm, which is all that the first job needs.
pub fn load_for_farm(tab: BrowserTab) {
  drive_to(tab, 300)
  tab.click("Load the small bucket")
  curl_arm(tab, 6)
}

pub fn make_trip(tab: BrowserTab) {
  tab.click("Go!")
  wait(20s)
}

// A reload puts the frame rate back, so this sets it again.
pub fn do_farm(tab: BrowserTab) {
  tab.set_frame_rate(10)
  load_for_farm(tab)
  make_trip(tab)
  expect advice(tab).starts_with("You made it!")
}

pub fn choose_job(tab: BrowserTab, place: Str) { tab.click(css(".place", text: place)) }

pub fn choose_from_board(tab: BrowserTab, number: Int) {
  tab.click("More jobs")
  tab.click(css("#job-{number}"))
}

pub fn job_tag(tab: BrowserTab) -> Text { tab.texts(css(".job-tag")).join("") }

// The star of the current job.
pub fn star(tab: BrowserTab) -> Text? {
  if tab.count(css(".job-tag .done")) == 0 { return none }
  tab.attribute(css(".job-tag .done"), "aria-label")
}

// The places whose tabs have a star.
pub fn done_jobs(tab: BrowserTab) -> List<Text> { tab.texts(css(".done + .place")) }

pub fn start_over(tab: BrowserTab) {
  tab.click("Start over")
  tab.click("Yes, unload it")
}

// Loads a tool and takes it to a place along the trailer, with the buttons alone.
pub fn put_tool(tab: BrowserTab, tool: Tool, x: Int, is_upright: Bool = false) {
  name = tool.label.lower_ascii()
  tab.click("Load the {name}")
  if tab.is_visible("Lay the {name} down") != is_upright {
    tab.click(if is_upright { "Stand the {name} up" } else { "Lay the {name} down" })
  }

  // An upright tool is drawn from its right end.
  wanted = F64(if is_upright { x + tool.width(true) } else { x })
  drawn = "#scene .towed .for-{tool.name}"
  way = if numbers_in(tab, drawn, "transform")[0] < wanted { "right" } else { "left" }
  while numbers_in(tab, drawn, "transform")[0] != wanted {
    tab.click(css("[aria-label='Slide the {name} {way}']"))
    expect not advice(tab).starts_with("There's no room")
  }
}

pub fn copy_answer(tab: BrowserTab, answer: Answer) {
  drive_to(tab, 300)
  if answer.pose.facing == :backward { tab.click("Turn round") }
  for lever in shortcut_from_deck {
    setting = "{answer.pose.setting(lever)}"
    if tab.value(lever.label) == setting { continue }
    tab.type(lever.label, setting)
    wait(3s)
  }

  for tool, spot in answer.spots { put_tool(tab, tool, spot.x, is_upright: spot.is_upright) }
}

// Where the picture now has a place in the yard, in its viewBox.
fn in_picture(tab: BrowserTab, place: (Int, Int)) -> (F64, F64) {
  corner = numbers_in(tab, ".world", "transform")
  (corner[0] + F64(place.0), corner[1] - F64(place.1))
}

pub fn point_in_yard(tab: BrowserTab, x: Int, y: Int) {
  (across, down) = in_picture(tab, (x, y))
  tab.point_at(css("#scene"), across, down)
}

// Presses the first of these places in the yard, moves through the rest, and doesn't let go.
pub fn begin_drag(tab: BrowserTab, path: [(Int, Int)]) {
  for i, (x, y) in path {
    point_in_yard(tab, x, y)
    if i == 0 { tab.pointer_down() }
  }
}

pub fn drag(tab: BrowserTab, path: [(Int, Int)]) {
  begin_drag(tab, path)
  tab.pointer_up()
}

pub fn begin_finger_drag(tab: BrowserTab, finger: Int, path: [(Int, Int)]) {
  for i, place in path {
    (x, y) = in_picture(tab, place)
    if i == 0 {
      tab.finger_down(css("#scene"), x, y, finger: finger)
    } else {
      tab.finger_move(css("#scene"), x, y, finger: finger)
    }
  }
}

// Presses the middle of something and moves by some pixels. This goes by the screen, and not by
// what the picture says that it shows, so it would notice if the two disagreed.
pub fn begin_drag_on_screen(tab: BrowserTab, selector: Str, right: F64, down: F64) {
  (stage, it) = (tab.bounding_box(css(".stage")), tab.bounding_box(css(selector)))
  (x, y) = (it.x + it.width / 2.0 - stage.x, it.y + it.height / 2.0 - stage.y)
  tab.point_at(css(".stage"), x, y)
  tab.pointer_down()
  tab.point_at(css(".stage"), x + right, y + down)
}
