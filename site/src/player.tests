// What a player does and sees, for the page's tests.
import json
import test_tabs { BrowserTab, css, open_blank_tab, wait }
import ./rules/pose { Pose }

// Ten frames a second is enough to move everything at its full speed. The sound is off, since only
// a real browser has any.
pub fn open_game() -> BrowserTab {
  tab = open_blank_tab()
  tab.store(:local, "muted", "true")
  tab.visit("/")
  tab.set_frame_rate(10)
  tab
}

// Reloads the page with the farm's digger in a pose, which is much quicker than driving it there.
pub fn resume_in(tab: BrowserTab, pose: Pose) {
  tab.store(:local, "loads", `[["farm",{"pose":POSE}]]`.replace("POSE", json.encode(pose)))
  tab.reload()
  tab.set_frame_rate(10)
}

pub fn advice(tab: BrowserTab) -> Text { tab.texts(css(".coach p")).join("") }

pub fn drive_to(tab: BrowserTab, centimeters: Int) {
  tab.type("Drive", "{centimeters}")
  wait(5s)
}

pub fn bend(tab: BrowserTab, joint: Str, degrees: Int) {
  tab.type(joint, "{degrees * 4}")
  wait(4s)
}

pub fn transform_of(tab: BrowserTab, selector: Str) -> Text {
  tab.attribute(css(selector), "transform") else panic("it isn't placed by a transform")
}

// Where the tracks, the boom, the stick and the bucket are drawn.
pub fn drawn_digger(tab: BrowserTab) -> List<Text> {
  [".digger", ".boom", ".stick", ".bucket"].map(part => transform_of(tab, part))
}

// The numbers in an attribute, such as 10, 20 and 45 in "translate(10 20) rotate(45)".
pub fn numbers_in(tab: BrowserTab, selector: Str, name: Str) -> List<F64> {
  text = tab.attribute(css(selector), name) else panic("{selector} has no {name}")
  text
    .replace("(", " ")
    .replace(")", " ")
    .replace(",", " ")
    .split(' ')
    .list()
    .filter_map(word => word.to_float())
}

pub fn angle_of(tab: BrowserTab, part: Str) -> F64 { numbers_in(tab, part, "transform")[2] }

// Each slider is at its nearest step to where its part is drawn. A step is 5 cm, or one degree.
pub fn expect_true_sliders(tab: BrowserTab) {
  (boom, stick, bucket) =
    (angle_of(tab, ".boom"), angle_of(tab, ".stick"), angle_of(tab, ".bucket"))
  for (lever, drawn) in [
    ("Drive", numbers_in(tab, ".digger", "transform")[0] / 10.0),
    ("Boom", 4.0 * boom),
    ("Stick", 4.0 * (stick - boom)),
    ("Bucket", 4.0 * (bucket - stick)),
  ] {
    shown = tab.value(lever).to_float() else panic("a slider holds a number")
    expect (shown - drawn).abs() <= 2.0
  }
}

pub fn curl_arm(tab: BrowserTab, boom: Int) {
  bend(tab, "Bucket", -120)
  bend(tab, "Stick", -150)
  bend(tab, "Boom", boom)
}

// Drives aboard, loads the tool and curls the arm, which is all that the first job needs.
pub fn load_for_farm(tab: BrowserTab) {
  drive_to(tab, 300)
  tab.click("Load the small bucket")
  curl_arm(tab, 6)
}

pub fn make_trip(tab: BrowserTab) {
  tab.click("Go!")
  wait(20s)
}

pub fn choose_job(tab: BrowserTab, place: Str) { tab.click(css(".place", text: place)) }

// Moves the pointer to a place in the yard, wherever the picture now has that.
pub fn point_in_yard(tab: BrowserTab, x: Int, y: Int) {
  corner = numbers_in(tab, ".world", "transform")
  tab.point_at(css("#scene"), corner[0] + F64(x), corner[1] - F64(y))
}
