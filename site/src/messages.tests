// A message has to outlast whatever was going on when it appeared.
import test_tabs { BrowserTab, becomes_true, css, wait }
import ./player {
  advice, angle_of, bend, drawn_digger, drive_to, expect_true_sliders, open_game, point_in_yard,
}

with test_tabs

// The ways to keep the digger moving, each of which is under way when something else happens.
type Motion = slider | button_just_pressed | button_held | enter_held | arrow_held | drag

// Each of these curls the stick in.
fn begin(tab: BrowserTab, motion: Motion) {
  match motion {
    :slider => tab.type("Stick", "-600")
    :button_just_pressed | :button_held => {
      tab.point_at("Stick in", 5.0, 5.0)
      tab.pointer_down()
      if motion == :button_held { wait(400ms) }
    }
    :enter_held => {
      tab.focus("Stick in")
      tab.key_down("enter")
    }
    :arrow_held => {
      tab.focus("Stick")
      tab.key_down("left")
    }
    :drag => {
      tab.hover(css(".knob.for-stick circle"))
      tab.pointer_down()
      point_in_yard(tab, 1000, 2000)
    }
  }
}

// A key that's held down repeats, and the rest just stay as they are.
fn keep_up(tab: BrowserTab, motion: Motion) {
  for _ in 0..5 {
    if motion == :enter_held { tab.key_repeat("enter") }
    if motion == :arrow_held { tab.key_repeat("left") }
    wait(200ms)
  }
}

// The digger is on the ramp, with its boom right up. The tool is at the far end of the step.
fn open_on_ramp() -> BrowserTab {
  tab = open_game()
  tab.click("Load the small bucket")
  drive_to(tab, -100)
  bend(tab, "Boom", 60)
  tab
}

// A second finger presses a button, and leaves the pointer and the focus where they are.
fn press(tab: BrowserTab, button: Str) { tab.fire_event(button, "click") }

test "whatever is refused, and however the digger was moving, it stops and the reason stays" {
  set_time_limit(120s)
  motion = each(Motion.all)
  (button, reason) = each(
    ("Boom up", "That's as far as the boom goes."),
    ("Turn round", "Drive off the ramp before you turn round."),
    ("Slide the small bucket right", "There's no room for the small bucket there."),
    ("Go!", "Wait! The digger has to be all the way on the trailer."),
  )

  tab = open_on_ramp()
  begin(tab, motion)
  press(tab, button)
  expect becomes_true(300ms, () => advice(tab) == reason)
  stopped = drawn_digger(tab)
  always(() => advice(tab) == reason and drawn_digger(tab) == stopped, () => keep_up(tab, motion))
  expect_true_sliders(tab)

  // The next move clears the message, and doesn't set the stick going again.
  stick = tab.value("Stick")
  press(tab, "Boom down")
  keep_up(tab, motion)
  expect advice(tab) == "Drive the digger all the way onto the trailer."
  expect tab.attribute("Boom", "aria-valuetext") == "59 degrees" and tab.value("Stick") == stick
}

test "a hint stays while the digger goes on moving, until a refusal replaces it" {
  motion = each(Motion.slider, :button_just_pressed, :button_held, :drag)
  tab = open_on_ramp()
  begin(tab, motion)
  press(tab, "Hint")
  before = angle_of(tab, ".stick")
  always(() => advice(tab).starts_with("Curl the digger's bucket"), () => wait(600ms))
  expect angle_of(tab, ".stick") < before - 5.0
  press(tab, "Boom up")
  wait(1s)
  expect advice(tab) == "That's as far as the boom goes."
}
