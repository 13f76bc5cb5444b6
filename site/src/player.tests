// What a player does and sees, for the page's tests.
import test_tabs { BrowserTab, css, open_blank_tab, wait }

// Ten frames a second is enough to move everything at its full speed. The sound is off, since only
// a real browser has any.
pub fn open_game() -> BrowserTab {
  tab = open_blank_tab()
  tab.store(:local, "muted", "true")
  tab.visit("/")
  tab.set_frame_rate(10)
  tab
}

pub fn advice(tab: BrowserTab) -> Text { tab.texts(css(".coach p")).join("") }

pub fn drive_to(tab: BrowserTab, centimeters: Int) {
  tab.type("Drive", "{centimeters}")
  wait(5s)
}

pub fn bend(tab: BrowserTab, joint: Str, degrees: Int) {
  tab.type(joint, "{degrees * 4}")
  wait(4s)
}

pub fn transform_of(tab: BrowserTab, selector: Str) -> Text {
  tab.attribute(css(selector), "transform") else panic("it isn't placed by a transform")
}

pub fn curl_arm(tab: BrowserTab, boom: Int) {
  bend(tab, "Bucket", -120)
  bend(tab, "Stick", -150)
  bend(tab, "Boom", boom)
}

// Drives aboard, loads the tool and curls the arm, which is all that the first job needs.
pub fn load_for_farm(tab: BrowserTab) {
  drive_to(tab, 300)
  tab.click("Load the small bucket")
  curl_arm(tab, 6)
}

pub fn make_trip(tab: BrowserTab) {
  tab.click("Go!")
  wait(20s)
}

pub fn choose_job(tab: BrowserTab, place: Str) { tab.click(css(".place", text: place)) }
