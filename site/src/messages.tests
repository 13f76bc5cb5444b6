// Hints and the reasons for refusals, which have to outlast whatever was going on when they
// appeared.
import test_tabs { BrowserTab, becomes_true, css, wait }
import ./player {
  advice, angle_of, begin_drag, choose_job, drawn_digger, drive_to, expect_true_sliders,
  load_for_farm, make_trip, open_game, point_in_yard, resume_in, transform_of,
}
import ./rules/pose { Pose, parked }

with test_tabs

// The ways to keep the digger moving, each of which is under way when something else happens.
type Motion = slider | button_just_pressed | button_held | arrow_held | drag

// Each of these curls the stick in.
fn begin(tab: BrowserTab, motion: Motion) {
  match motion {
    :slider => tab.type("Stick", "-600")
    :button_just_pressed | :button_held => {
      tab.point_at("Stick in", 5.0, 5.0)
      tab.pointer_down()
      if motion == :button_held { wait(400ms) }
    }
    :arrow_held => {
      tab.focus("Stick")
      tab.key_down("left")
    }
    :drag => {
      tab.hover(css(".knob.for-stick"))
      tab.pointer_down()
      point_in_yard(tab, 1000, 2000)
    }
  }
}

// A key that's held down repeats, and the rest just stay as they are.
fn keep_up(tab: BrowserTab, motion: Motion) {
  for _ in 0..5 {
    if motion == :arrow_held { tab.key_repeat("left") }
    wait(200ms)
  }
}

// The digger is on the ramp, with its boom right up. The tool is at the far end of the step.
fn open_on_ramp() -> BrowserTab {
  tab = open_game()
  resume_in(tab, Pose { ..parked, drive: -100, boom: 60 * 4 })
  tab.click("Load the small bucket")
  tab
}

// A second finger presses a button, and leaves the pointer and the focus where they are.
fn press(tab: BrowserTab, button: Str) {
  for event in ["pointerdown", "pointerup", "click"] { tab.fire_event(button, event) }
}

test "a bump stops every joint, and stays on the screen until the next move" {
  tab = open_game()
  drive_to(tab, 300)
  sent = [("Bucket", "-480"), ("Stick", "-600"), ("Boom", "-40")]
  for (joint, setting) in sent { tab.type(joint, setting) }
  wait(5s)
  expect advice(tab) == "Bump! That would push the digger's bucket into the trailer."
  expect tab.count(css(".culprits polygon")) == 1 + 4  // The trailer has four pieces.
  for (joint, setting) in sent { expect tab.value(joint) != setting }
  expect_true_sliders(tab)

  others = ["Drive", "Stick", "Bucket"].map(lever => tab.value(lever))
  boom = angle_of(tab, ".boom")
  tab.click("Boom up")
  wait(1s)
  expect angle_of(tab, ".boom") == boom + 1.0
  expect ["Drive", "Stick", "Bucket"].map(lever => tab.value(lever)) == others
  expect advice(tab) == "Now find a place on the trailer for the small bucket."
  expect tab.count(css(".culprits polygon")) == 0
}

test "turning or setting off on the way up the ramp stops the digger there, and says why" {
  (button, reason) = each(
    ("Turn round", "Drive off the ramp before you turn round."),
    ("Go!", "Wait! The digger has to be all the way on the trailer."),
  )

  tab = open_game()
  tab.type("Drive", "300")
  wait(1s)
  tab.click(button)
  stopped = drawn_digger(tab)
  expect advice(tab) == reason
  wait(5s)
  expect advice(tab) == reason and drawn_digger(tab) == stopped
  expect tab.count(css(".ramp.stowed")) == 0 and tab.count(css(".upper.backward")) == 0
  expect_true_sliders(tab)
}

test "whatever is refused, and however the digger was moving, it stops and the reason stays" {
  set_time_limit(120s)
  motion = each(Motion.all)
  (button, reason) = each(
    ("Boom up", "That's as far as the boom goes."),
    ("Turn round", "Drive off the ramp before you turn round."),
    ("Slide the small bucket right", "There's no room for the small bucket there."),
    ("Go!", "Wait! The digger has to be all the way on the trailer."),
  )

  tab = open_on_ramp()
  begin(tab, motion)
  press(tab, button)
  expect becomes_true(300ms, () => advice(tab) == reason)
  stopped = drawn_digger(tab)
  always(() => advice(tab) == reason and drawn_digger(tab) == stopped, () => keep_up(tab, motion))
  expect_true_sliders(tab)

  // The next move clears the message, and doesn't set the stick going again.
  stick = tab.value("Stick")
  press(tab, "Boom down")
  keep_up(tab, motion)
  expect advice(tab) == "Drive the digger all the way onto the trailer."
  expect tab.attribute("Boom", "aria-valuetext") == "59 degrees" and tab.value("Stick") == stick
}

test "a hint is for the current job, and stays until the next move" {
  tab = open_game()
  choose_job(tab, "Quarry")
  expect advice(tab).starts_with("There are rocks to break.")
  tab.click("Hint")
  expect advice(tab).starts_with("Turn the digger round")
  drive_to(tab, -400)
  expect advice(tab) == "Drive the digger all the way onto the trailer."
}

test "a hint stops nothing, and outlasts the drive" {
  tab = open_game()
  tab.type("Drive", "300")
  wait(1s)
  tab.click("Hint")
  wait(5s)
  expect transform_of(tab, ".digger") == "translate(3000 900) rotate(0.000)"
  expect advice(tab)
    == "Curl the digger's bucket and the stick in first. Then the boom can come right down."
  tab.click("Boom up")
  expect advice(tab) == "Now find a place on the trailer for the small bucket."
}

test "a hint stays while the digger goes on moving, until a refusal replaces it" {
  set_time_limit(120s)

  // A real press on Hint takes the focus from a slider, so no arrow key goes on repeating there.
  motion = each(Motion.slider, :button_just_pressed, :button_held, :drag)
  tab = open_on_ramp()
  begin(tab, motion)
  press(tab, "Hint")
  before = angle_of(tab, ".stick")
  always(() => advice(tab).starts_with("Curl the digger's bucket"), () => wait(600ms))
  expect angle_of(tab, ".stick") < before - 5.0
  press(tab, "Boom up")
  wait(1s)
  expect advice(tab) == "That's as far as the boom goes."
}

test "a button that was held through a refusal works again once it's pressed again" {
  motion = each(Motion.button_held, :arrow_held)
  tab = open_on_ramp()
  begin(tab, motion)
  press(tab, "Turn round")
  if motion == :arrow_held { tab.key_up("left") } else { tab.pointer_up() }
  expect advice(tab) == "Drive off the ramp before you turn round."
  before = angle_of(tab, ".stick")
  begin(tab, motion)
  keep_up(tab, motion)
  expect advice(tab) == "Drive the digger all the way onto the trailer."
  expect angle_of(tab, ".stick") < before - 5.0
}

test "dragging further is a move, but a pointer that stays where it is makes none" {
  tab = open_on_ramp()
  begin(tab, :drag)
  press(tab, "Turn round")
  stopped = drawn_digger(tab)
  point_in_yard(tab, 1000, 2000)
  wait(500ms)
  expect advice(tab) == "Drive off the ramp before you turn round." and drawn_digger(tab) == stopped
  point_in_yard(tab, 900, 2000)
  wait(500ms)
  expect advice(tab) == "Drive the digger all the way onto the trailer."
  expect drawn_digger(tab) != stopped
}

test "a bump doesn't flicker while the arm is dragged further into it" {
  bump = "Bump! That would push the digger's bucket into the trailer."
  tab = open_game()
  drive_to(tab, 150)
  tab.hover(css(".knob.for-boom"))
  tab.pointer_down()
  point_in_yard(tab, 5000, 2500)
  wait(1s)
  always(
    () => advice(tab) == bump and tab.count(css(".culprits polygon")) == 5,
    () => {
      for y in [2400, 2300, 2200] {
        point_in_yard(tab, 5000, y)
        wait(300ms)
      }
    },
  )

  point_in_yard(tab, 4000, 4500)
  expect advice(tab) != bump and tab.count(css(".culprits polygon")) == 0
}

test "a slider that's held past a bump springs back, and stays there" {
  tab = open_game()
  drive_to(tab, 150)
  tab.point_at("Boom", 40.0, 12.0)
  tab.pointer_down()
  tab.point_at("Boom", 2.0, 12.0)
  wait(1s)
  always(
    () => advice(tab).starts_with("Bump!") and tab.value("Boom") == "100",
    () => {
      tab.point_at("Boom", 6.0, 12.0)
      wait(300ms)
      tab.pointer_up()
      wait(1s)
    },
  )
}

test "picking up a tool is a move" {
  tab = open_game()
  tab.click("Go!")
  begin_drag(tab, [(3000, -1500)])
  expect advice(tab).starts_with("Wait!")
  point_in_yard(tab, 5000, 2500)
  expect advice(tab).starts_with("The ducks need a new pond.")
}

test "a bump lights up the truck too, and the glow goes with the message" {
  tab = open_game()
  drive_to(tab, 590)
  expect advice(tab) == "Bump! That would push the digger's bucket into the truck."
  expect tab.count(css(".culprits polygon")) == 1 + 3  // The chassis, the cab and the coupling.
  tab.click("Hint")
  expect advice(tab).starts_with("Curl the") and tab.count(css(".culprits polygon")) == 0
}

// A test can't read a style, so this reads the class by which coach.css colors the message.
fn moods(tab: BrowserTab) -> List<Str> {
  ["calm", "worried", "happy"].filter(mood => tab.count(css(".coach.{mood}")) == 1)
}

test "the message is calm at first and for a hint, worried by a refusal, and happy on arriving" {
  tab = open_game()
  expect moods(tab) == ["calm"]
  tab.click("Drive left")
  wait(1s)
  expect advice(tab) == "That's as far as the digger can drive." and moods(tab) == ["worried"]
  tab.click("Hint")
  expect moods(tab) == ["calm"]
  load_for_farm(tab)
  make_trip(tab)
  expect moods(tab) == ["happy"]
}
