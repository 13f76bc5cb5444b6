import test_tabs { BrowserTab, css, wait }
import ../player { advice, bend, choose_job, curl_arm, drive_to, open_game, readings, weights }

with test_tabs

test "the empty rig's weights are in the panel, and under the right wheels" {
  tab = open_game()
  expect readings(tab)[1..] == ["1,800 kg of 9,000", "2,908 kg of 8,000", "3,492 kg of 4,500"]
  expect tab.texts(css(".total")) == ["8,200 kg"]
  expect tab.texts(css(".scale")) == ["1,800 kg", "2,908 kg", "3,492 kg"]
  expect tab.attribute(css(".scale", text: "1,800 kg"), "transform") == "translate(1300 0)"
}

// The brief doesn't say how hard a job is, so this only keeps one from being changed by accident.
test "each job shows its own lowest bridge and axle limits" {
  (place, limits) = each(
    ("Farm", ["4.20 m", "9,000", "8,000", "4,500"]),
    ("Beach", ["3.80 m", "7,400", "7,400", "4,500"]),
    ("School", ["3.40 m", "7,500", "6,800", "4,500"]),
    ("Quarry", ["3.40 m", "6,300", "7,900", "4,500"]),
    ("Mountain", ["3.50 m", "7,800", "7,000", "4,500"]),
    ("Dino dig", ["3.20 m", "9,500", "5,800", "4,500"]),
  )

  tab = open_game()
  choose_job(tab, place)
  expect tab.texts(css(".gauge .reading small")) == limits.map(limit => "of {limit}")
}

test "a tool adds its weight where it's put" {
  tab = open_game()
  tab.click("Load the small bucket")

  // Its 350 kg is at 8925, so the kingpin takes 350 × 7625 / 7600 = 351.2 kg, which makes 1551. The
  // front axle takes (5200 × 1700 + 1551 × 200) / 2600 = 3519.3 kg.
  expect tab.texts(css(".scale")) == ["1,799 kg", "3,232 kg", "3,519 kg"]
  expect tab.texts(css(".total")) == ["8,550 kg"]
}

test "the axles add up to the total at every frame, all the way up the ramp" {
  tab = open_game()
  tab.type("Drive", "400")
  tab.type("Stick", "-600")
  for _ in 0..40 {
    wait(100ms)
    total = weights(tab, ".total")[0]
    expect weights(tab, ".gauge strong").sum() == total and weights(tab, ".scale").sum() == total
  }

  expect tab.texts(css(".total")) == ["16,200 kg"]
}

test "the advice and the warnings follow the load, one problem at a time" {
  tab = open_game()
  expect advice(tab) == "The ducks need a new pond. Drive the digger up the ramp."
  drive_to(tab, 300)
  expect advice(tab) == "Now find a place on the trailer for the small bucket."
  tab.click("Load the small bucket")
  expect advice(tab).starts_with("It's too tall for the lowest bridge.")
  expect tab.texts(css(".gauge.over .name")) == ["Height"]
  expect tab.texts(css(".bridge-line.over")) == ["Lowest bridge 4.20 m"]

  tab.click("Turn round")
  curl_arm(tab, 6)
  drive_to(tab, 200)
  expect readings(tab)[0] == "3.15 m of 4.20 m"  // That's the deck's 0.90 and the cab's 2.25.
  expect advice(tab) == "The trailer axle has too much to carry. Move some weight toward the truck."
  expect tab.texts(css(".gauge.over .name")) == ["Trailer axle"]
  expect tab.attribute(css(".scale.over"), "transform") == "translate(1300 0)"

  drive_to(tab, 500)
  expect advice(tab).starts_with("That looks good from here.")
  expect tab.count(css(".over")) == 0
}

test "a load that's exactly as tall as the lowest bridge isn't marked as too tall" {
  tab = open_game()
  choose_job(tab, "Dino dig")
  drive_to(tab, 150)
  curl_arm(tab, 6)
  tab.click("Load the rock breaker")
  tab.click("Stand the rock breaker up")  // It's 1.70 m long, and the step is 1.50 m high.
  expect readings(tab)[0] == "3.20 m of 3.20 m" and tab.count(css(".over")) == 0
  expect tab.attribute(css(".bridge-line path:not(.halo)"), "d") == "M -40000 3200 H 12100"
}

test "an axle that carries exactly its limit isn't marked as overloaded" {
  tab = open_game()
  drive_to(tab, 300)
  tab.click("Turn round")
  bend(tab, "Boom", 50)
  bend(tab, "Stick", -89)
  expect readings(tab)[1] == "9,000 kg of 9,000"
  expect tab.count(css(".scale.over")) == 0 and tab.texts(css(".gauge.over .name")) == ["Height"]
  bend(tab, "Stick", -88)
  expect tab.count(css(".scale.over")) == 1
  expect tab.texts(css(".gauge.over .name")) == ["Height", "Trailer axle"]
}

test "too much on the drive axle is to be moved away from the truck" {
  tab = open_game()
  choose_job(tab, "Beach")
  drive_to(tab, 300)
  tab.click("Turn round")
  drive_to(tab, 590)
  curl_arm(tab, 6)
  tab.click("Load the big bucket")
  tab.click("Stand the big bucket up")
  tab.click("Load the small bucket")
  expect advice(tab)
    == "The drive axle has too much to carry. Move some weight away from the truck."
  expect tab.attribute(css(".scale.over"), "transform") == "translate(8700 0)"
}
