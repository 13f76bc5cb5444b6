import test_tabs { BrowserTab, css }
import ../player {
  advice, bend, choose_from_board, choose_job, curl_arm, drive_to, load_for_farm, make_trip,
  open_game, transform_of,
}
import ../rules/job { all_jobs }

with test_tabs

test "the map lists the route in order, and marks what was passed and what wasn't" {
  tab = open_game()
  choose_job(tab, "Beach")
  expect tab.texts(css(".route li")) == ["Bridge 4.40 m", "Weigh", "Hump 25 cm", "Bridge 3.80 m"]
  drive_to(tab, 340)
  curl_arm(tab, 25)
  tab.click("Load the big bucket")
  tab.click("Load the small bucket")
  make_trip(tab)
  expect advice(tab).starts_with("Bonk! The 3.80 m bridge")
  expect tab.texts(css(".route .passed")) == ["Bridge 4.40 m", "Weigh", "Hump 25 cm"]
  expect tab.texts(css(".route .failed")) == ["Bridge 3.80 m"]
}

test "the map gives the height of each hump" {
  tab = open_game()
  choose_job(tab, "School")
  expect tab.texts(css(".route li")) == ["Weigh", "Hump 30 cm", "Bridge 3.40 m", "Hump 40 cm"]
}

test "no two labels of any job's map overlap, or leave the window" {
  set_time_limit(120s)
  tab = open_game()
  for job in each(all_jobs.chunks(10).map(jobs => jobs.map(job => job))) {
    choose_from_board(tab, job.number())
    for width in [320, 360, 390, 700, 1100] {
      tab.resize(width, 800)
      labels = tab.bounding_boxes(css(".route li"))
      expect labels.size == job.route().obstacles.size
      for i, label in labels {
        expect not labels[..i].any(earlier => earlier.overlaps(label))
        expect 0.0 <= label.x and label.x + label.width <= F64(width)
      }
    }
  }
}

// The digger faces the tail, and its bucket trails far behind the trailer.
fn trail_bucket(tab: BrowserTab) {
  choose_job(tab, "Dino dig")
  drive_to(tab, 150)
  tab.click("Turn round")
  bend(tab, "Stick", -50)
  bend(tab, "Bucket", 10)
  bend(tab, "Boom", 6)
  drive_to(tab, 300)
  for name in ["drill", "rock breaker", "big bucket", "small bucket"] {
    tab.click("Load the {name}")
  }
}

test "a hump isn't marked as passed before it catches a trailing bucket" {
  tab = open_game()
  trail_bucket(tab)
  make_trip(tab)
  expect advice(tab) == "Scrape! The hump caught the digger's bucket."
  expect tab.texts(css(".route .failed")) == ["Hump 40 cm"]
    and tab.texts(css(".route .passed")) == []
}

test "each obstacle is drawn where the route has it, and the map's truck goes from end to end" {
  tab = open_game()
  expect transform_of(tab, ".obstacle:has(.bollard)") == "translate(28000 0)"
  expect transform_of(tab, ".obstacle:has(.span)") == "translate(46000 0)"
  expect left_of(tab, ".marker.truck") == "0%"

  // The rig's middle, which starts at 6.05 m, is under the bridge after 39.95 m of the 56.
  expect left_of(tab, ".route li:last-child") == "71.3%"
  load_for_farm(tab)
  make_trip(tab)
  expect left_of(tab, ".marker.truck") == "100%"
}

fn left_of(tab: BrowserTab, selector: Str) -> Text {
  style = tab.attribute(css(selector), "style") else panic("it has no style")
  style.replace("left:", "").replace(";", "").trim()
}
