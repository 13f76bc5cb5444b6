import test_tabs { css, wait }
import ../player { advice, bend, drive_to, open_game, transform_of }

with test_tabs

test "the digger drives from the ground, up the ramp and onto the deck" {
  tab = open_game()
  expect transform_of(tab, ".digger") == "translate(-4600 0) rotate(0.000)"
  expect tab.count(css(".ramp.stowed")) == 0
  drive_to(tab, -150)
  expect transform_of(tab, ".digger") == "translate(-1500 453) rotate(16.699)"
  expect tab.count(css(".ramp.stowed")) == 0
  drive_to(tab, 200)
  expect transform_of(tab, ".digger") == "translate(2000 900) rotate(0.000)"
  expect tab.count(css(".ramp.stowed")) == 1
}

test "the sliders are in the order Drive, Bucket, Stick, Boom" {
  expect open_game().texts(css(".lever .name")) == ["Drive", "Bucket", "Stick", "Boom"]
}

test "each part of the arm is drawn at the end of the one before" {
  tab = open_game()
  bend(tab, "Boom", 60)
  bend(tab, "Stick", -60)
  bend(tab, "Bucket", -90)
  expect transform_of(tab, ".boom") == "translate(1050 1200) rotate(60.000)"
  expect transform_of(tab, ".stick") == "translate(2850 4318) rotate(0.000)"
  expect transform_of(tab, ".bucket") == "translate(4950 4318) rotate(-90.000)"
}

test "a press moves a joint by one degree, from the pointer or from the keyboard" {
  tab = open_game()
  tab.click("Boom up")
  tab.click("Boom up")
  wait(1s)
  expect tab.attribute("Boom", "aria-valuetext") == "47 degrees"
  tab.press_in("Boom down", "enter")
  wait(1s)
  expect tab.attribute("Boom", "aria-valuetext") == "46 degrees"
}

test "a held button keeps going, until it's let go or the pointer slides off it" {
  tab = open_game()
  tab.point_at("Drive right", 5.0, 5.0)
  tab.pointer_down()
  wait(1500ms)
  if each(true, false) { tab.pointer_up() } else { tab.point_at(css("h1"), 5.0, 5.0) }
  stopped_at = tab.value("Drive").to_int() else panic("a slider holds a number")
  expect -250 < stopped_at < -100
  wait(2s)
  expect tab.value("Drive") == "{stopped_at}"
}

test "a joint stops at its limit, and says so" {
  tab = open_game()
  bend(tab, "Boom", 60)
  tab.click("Boom up")
  wait(1s)
  expect advice(tab) == "That's as far as the boom goes."
  expect transform_of(tab, ".boom") == "translate(1050 1200) rotate(60.000)"
}

test "a slider springs back when the arm bumps into something" {
  tab = open_game()
  drive_to(tab, 150)
  bend(tab, "Boom", -10)
  expect advice(tab) == "Bump! That would push the digger's bucket into the trailer."
  expect tab.value("Boom") == "100"  // The teeth reach the deck at about 25 degrees.
  tab.click("Boom up")
  wait(1s)
  expect not advice(tab).starts_with("Bump!")
}

test "the digger turns round on the level, if its arm has room to swing" {
  tab = open_game()
  drive_to(tab, -100)
  tab.click("Turn round")
  expect advice(tab) == "Drive off the ramp before you turn round."
  drive_to(tab, 150)
  tab.click("Turn round")
  expect tab.count(css(".upper.backward")) == 1
  bend(tab, "Boom", 25)
  tab.click("Turn round")
  expect advice(tab) == "Lift the arm first, or the digger's bucket will swing into the tracks."
  expect tab.count(css(".upper.backward")) == 1
}
