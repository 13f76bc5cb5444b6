import test_tabs { BrowserTab, css, wait }
import ../player {
  advice, bend, choose_from_board, choose_job, copy_answer, curl_arm, drive_to, is_in_window,
  open_game, readings, resume_in, weights,
}
import ../rules/job { Job }
import ../rules/pose { Pose }

with test_tabs

test "the empty rig's weights are in the panel, and under the right wheels" {
  tab = open_game()
  expect readings(tab)[1..] == ["1,800 kg of 9,000", "2,908 kg of 8,000", "3,492 kg of 4,500"]
  expect tab.texts(css(".total")) == ["8,200 kg"]
  expect tab.texts(css(".scale")) == ["1,800 kg", "2,908 kg", "3,492 kg"]
  expect tab.attribute(css(".scale", text: "1,800 kg"), "transform") == "translate(1300 0)"
}

// The brief doesn't say how hard a job is, so this only keeps one from being changed by accident.
test "each job shows its own lowest bridge and axle limits" {
  (place, limits) = each(
    ("Farm", ["4.20 m", "9,000", "8,000", "4,500"]),
    ("Beach", ["3.80 m", "7,400", "7,400", "4,500"]),
    ("School", ["3.40 m", "7,500", "6,800", "4,500"]),
    ("Quarry", ["3.40 m", "6,300", "7,900", "4,500"]),
    ("Mountain", ["3.50 m", "7,800", "7,000", "4,500"]),
    ("Dino dig", ["3.20 m", "9,500", "5,800", "4,500"]),
  )

  tab = open_game()
  choose_job(tab, place)
  expect tab.texts(css(".gauge .reading small")) == limits.map(limit => "of {limit}")
}

test "a tool adds its weight where it's put" {
  tab = open_game()
  tab.click("Load the small bucket")

  // Its 350 kg is at 8925, so the kingpin takes 350 × 7625 / 7600 = 351.2 kg, which makes 1551. The
  // front axle takes (5200 × 1700 + 1551 × 200) / 2600 = 3519.3 kg.
  expect tab.texts(css(".scale")) == ["1,799 kg", "3,232 kg", "3,519 kg"]
  expect tab.texts(css(".total")) == ["8,550 kg"]
}

test "the axles add up to the total at every frame, all the way up the ramp" {
  tab = open_game()
  tab.type("Drive", "400")
  tab.type("Stick", "-600")
  for _ in 0..40 {
    wait(100ms)
    total = weights(tab, ".total")[0]
    expect weights(tab, ".gauge strong").sum() == total and weights(tab, ".scale").sum() == total
  }

  expect tab.texts(css(".total")) == ["16,200 kg"]
}

test "the advice and the warnings follow the load, one problem at a time" {
  tab = open_game()
  expect advice(tab) == "The ducks need a new pond. Drive the digger up the ramp."
  drive_to(tab, 300)
  expect advice(tab) == "Now find a place on the trailer for the small bucket."
  tab.click("Load the small bucket")
  expect advice(tab).starts_with("It's too tall for the lowest bridge.")
  expect tab.texts(css(".gauge.over .name")) == ["Height"]
  expect tab.texts(css(".bridge-line.over")) == ["Lowest bridge 4.20 m"]

  tab.click("Turn round")
  curl_arm(tab, 6)
  drive_to(tab, 200)
  expect readings(tab)[0] == "3.15 m of 4.20 m"  // That's the deck's 0.90 and the cab's 2.25.
  expect advice(tab) == "The trailer axle has too much to carry. Move some weight toward the truck."
  expect tab.texts(css(".gauge.over .name")) == ["Trailer axle"]
  expect tab.attribute(css(".scale.over"), "transform") == "translate(1300 0)"

  drive_to(tab, 500)
  expect advice(tab).starts_with("That looks good from here.")
  expect tab.count(css(".over")) == 0
}

test "a load that's exactly as tall as the lowest bridge isn't marked as too tall" {
  tab = open_game()
  choose_job(tab, "Dino dig")
  drive_to(tab, 150)
  curl_arm(tab, 6)
  tab.click("Load the rock breaker")
  tab.click("Stand the rock breaker up")  // It's 1.70 m long, and the step is 1.50 m high.
  expect readings(tab)[0] == "3.20 m of 3.20 m" and tab.count(css(".over")) == 0
  expect tab.attribute(css(".bridge-line path:not(.halo)"), "d") == "M -40000 3200 H 12100"
}

test "an axle that carries exactly its limit isn't marked as overloaded" {
  tab = open_game()
  drive_to(tab, 300)
  tab.click("Turn round")
  bend(tab, "Boom", 50)
  bend(tab, "Stick", -89)
  expect readings(tab)[1] == "9,000 kg of 9,000"
  expect tab.count(css(".scale.over")) == 0 and tab.texts(css(".gauge.over .name")) == ["Height"]
  bend(tab, "Stick", -88)
  expect tab.count(css(".scale.over")) == 1
  expect tab.texts(css(".gauge.over .name")) == ["Height", "Trailer axle"]
}

test "too much on the drive axle is to be moved away from the truck" {
  tab = open_game()
  choose_job(tab, "Beach")
  drive_to(tab, 300)
  tab.click("Turn round")
  drive_to(tab, 590)
  curl_arm(tab, 6)
  tab.click("Load the big bucket")
  tab.click("Stand the big bucket up")
  tab.click("Load the small bucket")
  expect advice(tab)
    == "The drive axle has too much to carry. Move some weight away from the truck."
  expect tab.attribute(css(".scale.over"), "transform") == "translate(8700 0)"
}

test "a phone shows the picture, the three weights and their limits together" {
  set_time_limit(120s)
  tab = open_game()
  choose_job(tab, "Dino dig")
  drive_to(tab, 300)
  axles: List<Text> = ["6,976 kg of 9,500", "5,514 kg of 5,800", "3,710 kg of 4,500"]
  targets = [css("#scene")] + axles.map(text => css(".reading", text: text))
  for (across, down) in [(844, 390), (667, 375), (320, 568), (360, 640), (390, 800)] {
    tab.resize(across, down)
    expect readings(tab) == axles + ["5.22 m of 3.20 m"]
    expect targets.all(target => is_in_window(tab, target, across, down))
  }

  // They're still there when the page has been scrolled down to the tools.
  tab.scroll_by(css(".coach p"), 0.0, 1000.0)
  wait(1s)
  expect tab.bounding_box(css("h1")).y < 0.0
  expect targets.all(target => is_in_window(tab, target, 390, 800))
}

test "on the narrowest phone, a weight of five figures is marked and still fits" {
  tab = open_game()
  resume_in(tab, Pose { drive: 150, boom: 40, stick: -200, bucket: 40, facing: :backward })
  tab.resize(320, 568)
  expect weights(tab, ".strip strong")[0] > 9999
  expect tab.texts(css(".strip .over .name")) == ["Trailer axle"]
  expect not tab.overflows_horizontally(css(".strip .gauge"))
}

// Each reading is whole, in the window and under its own name, and the page doesn't scroll
// sideways.
fn expect_strip_fits(tab: BrowserTab, across: Int, down: Int) {
  tab.resize(across, down)
  expect not tab.overflows_horizontally(css("html, .strip .gauge, .strip .reading"))
  expect not tab.overflows_horizontally(css("[aria-label=Scales]"))
  boxes = tab.bounding_boxes(css(".strip .gauge"))
  expect boxes.size == 3 and boxes.all(it => it.y + it.height <= F64(down))
  expect 0.0 <= boxes[0].x and boxes[2].x + boxes[2].width <= F64(across)
  figures = tab.bounding_boxes(css(".strip .reading"))
  expect [0, 1].all(i => figures[i].x + figures[i].width + 6.0 <= boxes[i + 1].x)
}

test "on a phone, the heaviest answer's pounds fit under the picture" {
  set_time_limit(120s)
  tab = open_game()
  choose_from_board(tab, 60)
  copy_answer(tab, Job.later(60).answer())
  tab.click("lb")
  expect_strip_fits(tab, 390, 800)
  expect tab.texts(css(".strip .reading"))
    == ["25,746 lb of 26,015", "5,335 lb of 5,512", "7,610 lb of 9,921"]
}

test "on any phone, two axles whose pounds and limits all have five figures still fit" {
  set_time_limit(120s)
  tab = open_game()
  drive_to(tab, 300)
  tab.click("lb")

  // They're 15,379.43, 12,156.27 and 8,179.14 lb, and the total is 35,714.84.
  expect readings(tab)[1..] == ["15,380 lb of 19,842", "12,156 lb of 17,637", "8,179 lb of 9,921"]
  for (across, down) in [(844, 390), (667, 375), (640, 375), (320, 568), (360, 640), (430, 930)] {
    expect_strip_fits(tab, across, down)
  }
}
