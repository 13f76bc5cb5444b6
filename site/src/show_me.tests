import test_tabs { BrowserTab, css, wait }
import ./player {
  advice, amounts, choose_from_board, choose_job, copy_answer, drag, drawn_digger, drive_to,
  figure_in, load_for_farm, make_trip, open_game, put_tool, readings, resume_in, start_over,
  transform_of,
}
import ./rules/job { Job, all_jobs }
import ./rules/pose { Lever }
import ./side_by_side { Pair }

with test_tabs

// How many outlines there are, and how many marks on the sliders.
fn drawn(tab: BrowserTab) -> (Int, Int) {
  (tab.count(css(".silhouette")), tab.count(css(".lever .mark")))
}

fn is_green(tab: BrowserTab, name: Str) -> Bool { tab.count(css("#outline-{name}.matched")) == 1 }

test "the outline is only a picture, which can be dragged through" {
  set_time_limit(120s)
  tab = open_game()
  drive_to(tab, 300)
  tab.click("Go!")
  expect advice(tab) == "Wait! Don't forget the small bucket." and drawn(tab) == (0, 0)
  tab.click("Show me")
  expect advice(tab) == "Wait! Don't forget the small bucket." and drawn(tab) == (2, 4)
  expect amounts(tab) == ["5.22 m", "6,976 kg", "5,514 kg", "3,710 kg"]

  // There's nothing but the outline of the small bucket here.
  drag(tab, [(8700, 1700), (7000, 1700)])
  expect tab.is_visible("0 of 1 aboard") and tab.value("Drive") == "300"

  // The tool goes through the outline's arm, and is put down inside the outline's bucket.
  drag(tab, [(3000, -1500), (6000, 2500), (5300, 1200)])
  expect transform_of(tab, "#scene .for-small_bucket") == "translate(5000 900) rotate(0.000)"

  drag(tab, [(3000, 1200), (2500, 1200)])
  wait(1s)
  expect tab.value("Drive") == "250" and drawn(tab) == (2, 4)
  tab.click("Show me")
  expect drawn(tab) == (0, 0)
}

test "in each of the sixty jobs, a copy of the answer is all green, and arrives" {
  set_time_limit(120s)
  job = each(all_jobs)
  tab = open_game()
  choose_from_board(tab, job.number())
  tab.click("Show me")
  expect drawn(tab) == (1 + job.tools().size, 4) and tab.count(css(".silhouette.matched")) == 0
  copy_answer(tab, job.answer())
  expect tab.count(css(".silhouette.matched")) == 1 + job.tools().size
  expect tab.count(css(".mark.matched")) == 4 and tab.count(css(".over")) == 0
  if job is :later(_) {
    for reading in readings(tab)[1..3] {
      (weight, some(limit)) = reading.cut_text("kg of") else panic("it has a limit")
      expect 50 <= figure_in(limit) - figure_in(weight) <= 200
    }
  }

  make_trip(tab)
  expect advice(tab).starts_with("You made it!")
}

test "in each of the sixty jobs, two rounds of the sliders from the top down copy the digger" {
  set_time_limit(120s)
  job = each(all_jobs)
  pose = job.answer().pose
  tab = open_game()
  choose_from_board(tab, job.number())
  tab.click("Show me")
  for _ in 0..2 {
    for name in tab.texts(css(".lever .name")) {
      lever = Lever.from_name(name.lower_ascii()) else panic("it's a lever")
      if tab.value(name) != "{pose.setting(lever)}" {
        tab.type(name, "{pose.setting(lever)}")
        wait(5s)
      }

      is_backward = tab.count(css(".upper.backward")) == 1
      if lever == :drive and is_backward != (pose.facing == :backward) { tab.click("Turn round") }
    }
  }

  expect is_green(tab, "digger")
}

// A test can't read a style, so this checks the names by which the style sheets color them.
test "in job 40, each tool's outline is marked as that tool's, and turns green by itself" {
  tab = open_game()
  choose_from_board(tab, 40)
  tab.click("Show me")
  waiting = ["big_bucket", "small_bucket", "breaker", "drill"].map(
    name => tab.count(css("#outline-{name}.of-tool:not(.matched)"))
  )
  expect waiting == [1, 1, 1, 1] and tab.count(css(".of-tool")) == 4

  spot = Job.later(40).answer().spots.get(:drill) else panic("it has a drill")
  put_tool(tab, :drill, spot.x, is_upright: spot.is_upright)
  expect is_green(tab, "drill") and tab.count(css(".of-tool.matched")) == 1
}

test "an outline isn't green when the real thing is a step away, or the wrong way round" {
  tab = open_game()
  tab.click("Show me")
  load_for_farm(tab)
  for (away, back) in [
    ("Drive left", "Drive right"), ("Boom up", "Boom down"), ("Stick out", "Stick in"),
    ("Bucket out", "Bucket in"),
  ] {
    expect is_green(tab, "digger")
    tab.click(away)
    wait(1s)
    expect not is_green(tab, "digger") and is_green(tab, "small_bucket")
    tab.click(back)
    wait(1s)
  }

  tab.click("Slide the small bucket left")
  expect is_green(tab, "digger") and not is_green(tab, "small_bucket")
  tab.click("Stand the small bucket up")
  for _ in 0..2 { tab.click("Slide the small bucket left") }
  expect transform_of(tab, "#scene .for-small_bucket") == "translate(9070 1500) rotate(90.000)"
  expect not is_green(tab, "small_bucket")

  resume_in(tab, Job.farm.answer().pose.turned())
  tab.click("Show me")
  expect tab.count(css(".mark.matched")) == 4 and not is_green(tab, "digger")
}

test "between steps, the digger's outline is green just when its slider is on the mark" {
  set_time_limit(120s)
  tab = open_game()
  pose = Job.farm.answer().pose
  for (lever, misses) in [(Lever.drive, [-3, -2, 2, 3]), (:boom, [-1, 1, 2, 3])] {
    for miss in misses {
      resume_in(tab, pose.moved(lever, pose.setting(lever) + miss) else panic("it's in range"))
      tab.click("Show me")
      expect is_green(tab, "digger") == (tab.value(lever.label) == "{pose.setting(lever)}")
    }
  }
}

test "pressing each mark sends its slider to the answer's setting" {
  set_time_limit(120s)
  tab = open_game()
  tab.resize(1100, 800)
  choose_from_board(tab, 17)
  tab.click("Show me")
  for (label, name, setting) in [
    ("Bucket", "bucket", "-360"), ("Stick", "stick", "-560"), ("Boom", "boom", "80"),
    ("Drive", "drive", "330"),
  ] {
    (slider, mark) = (tab.bounding_box(label), tab.bounding_box(css(".for-{name} .mark")))
    tab.point_at(label, mark.x + mark.width / 2.0 - slider.x, slider.height / 2.0)
    tab.pointer_down()
    tab.pointer_up()
    expect tab.value(label) == setting
  }
}

test "the outline stays through moves and a stopped trip, but isn't shown on the road" {
  tab = open_game()
  tab.click("Show me")
  drive_to(tab, 300)
  tab.click("Load the small bucket")
  tab.click("Hint")
  expect drawn(tab) == (2, 4)
  tab.click("Go!")
  always(() => drawn(tab) == (0, 0), () => wait(20s))
  expect advice(tab).starts_with("Bonk!") and tab.is_disabled("Show me")
  tab.click("Back to the yard")
  expect drawn(tab) == (2, 4) and tab.attribute("Show me", "aria-pressed") == "true"
}

type Ending = start_over | reload | other_job | other_job_and_back

test "the outline goes on starting over, a reload or a change of job" {
  tab = open_game()
  tab.click("Show me")
  expect drawn(tab) == (2, 4)
  match each(Ending.all) {
    :start_over => start_over(tab)
    :reload => tab.reload()
    :other_job => choose_from_board(tab, 7)
    :other_job_and_back => for place in ["Beach", "Farm"] { choose_job(tab, place) }
  }

  expect drawn(tab) == (0, 0) and tab.attribute("Show me", "aria-pressed") == "false"
}

fn seen_in(tab: BrowserTab) -> List<Text> {
  [advice(tab), transform_of(tab, ".towed")] + amounts(tab) + drawn_digger(tab)
}

test "a game goes just the same way, whether or not Show me is pressed" {
  set_time_limit(120s)
  var pair = Pair(each(1..=3))
  (helped, alone) = pair.both()
  for _ in 0..25 {
    pair.move_and_press("Show me")
    expect seen_in(helped) == seen_in(alone)
  }

  expect drawn(helped) == (3, 4) and drawn(alone) == (0, 0)
  pair.make_trips()
  expect not helped.is_visible("Go!") and seen_in(helped) == seen_in(alone)
}
