import test_tabs { BrowserTab, css, wait }
import ../player { bend, drive_to, open_game }

with test_tabs

fn is_in_picture(tab: BrowserTab, selector: Str) -> Bool {
  scene = tab.bounding_box(css("#scene"))
  tab.bounding_boxes(css(selector)).all(it => {
    scene.x <= it.x
      and it.x + it.width <= scene.x + scene.width
      and scene.y <= it.y
      and it.y + it.height <= scene.y + scene.height
  })
}

// Presses the middle of something, wherever it is on the screen, and drags it by some pixels.
fn drag_by(tab: BrowserTab, selector: Str, right: F64, down: F64) {
  (stage, it) = (tab.bounding_box(css(".stage")), tab.bounding_box(css(selector)))
  (x, y) = (it.x + it.width / 2.0 - stage.x, it.y + it.height / 2.0 - stage.y)
  tab.point_at(css(".stage"), x, y)
  tab.pointer_down()
  tab.point_at(css(".stage"), x + right, y + down)
}

test "with the arm stretched up on the ramp, both buckets can be seen and dragged" {
  set_time_limit(120s)
  (across, down) = each((1280, 800), (390, 800))
  tab = open_game()
  tab.resize(across, down)
  drive_to(tab, -100)
  bend(tab, "Boom", 60)
  bend(tab, "Stick", -50)
  bend(tab, "Bucket", 10)
  expect tab.texts(css(".gauge strong")).has("7.10 m")
  expect is_in_picture(tab, ".bucket") and is_in_picture(tab, ".knob")
  expect is_in_picture(tab, "#scene .for-small_bucket")

  drag_by(tab, ".knob.for-bucket", 0.0, 25.0)
  tab.pointer_up()
  wait(3s)
  expect (tab.value("Bucket").to_int() else panic("a slider holds a number")) < -40
  expect ["Drive", "Boom", "Stick"].map(lever => tab.value(lever)) == ["-100", "240", "-200"]

  drag_by(tab, "#scene .for-small_bucket", 20.0, -20.0)
  expect tab.count(css(".carried .for-small_bucket")) == 1
}
