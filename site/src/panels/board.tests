import colors
import json
import palette
import test_tabs { BrowserTab, css }
import ../player { advice, choose_from_board, drive_to, is_in_window, job_tag, open_game }
import ../rules/job { all_jobs }
import ../rules/stars { Stars }

with test_tabs

test "the board has all sixty jobs, each with its number, its place or kind, and any star" {
  tab = open_game()
  tab.store(:local, "progress", `{"done":["beach"]}`)
  tab.store(:local, "stars", `{"earned":[[{"later":59},"silver"]]}`)
  tab.click("More jobs")
  tiles = tab.texts(css(".tile"))
  expect tiles.size == 60 and tiles[..2] == ["1 Farm", "2 Beach"] and tiles[59] == "60 Balance"
  expect tiles[5..10] == ["6 Dino dig", "7 Squeeze", "8 Bumps", "9 Balance", "10 Squeeze"]
  expect tab.texts(css(".tile:has(.gold)")) == ["2 Beach"]
  expect tab.texts(css(".tile:has(.silver)")) == ["59 Bumps"] and tab.count(css(".tile .done")) == 2
  tab.click("Close")
  expect tab.count(css(".tile")) == 0 and job_tag(tab) == "Job 1: Farm"
}

test "each of the first six jobs and each kind has its own color and picture" {
  tab = open_game()
  tab.click("More jobs")
  styles = List.filled_by(60, i => tab.attribute(css("#job-{i + 1}"), "style") else "")
  pictures = all_jobs.map(job => look_of(job).1)
  for i in 0..60 {
    expect styles[i].contains(look_of(all_jobs[i]).0)
    for j in 0..i {
      are_alike = j >= 6 and (i - j) % 3 == 0
      expect (styles[i] == styles[j]) == are_alike and (pictures[i] == pictures[j]) == are_alike
    }
  }

  expect tab.count(css(".tile > svg.picture")) == 60
}

// The gold star's disc and the silver one's square are in job_tag.css.
test "both kinds of star stand out on every tile's color" {
  tile = colors.parse(look_of(each(all_jobs[..9])).0) else panic("it's a color")
  for badge in [colors.rgb(0x17, 0x80, 0x3f), colors.rgb(0x56, 0x60, 0x70)] {
    expect palette.contrast(tile, badge) >= 3.0
  }
}

test "on any tile, the number, the picture and the star each have their own room" {
  set_time_limit(120s)
  var stars = Stars()
  for job in all_jobs { stars.arrive(job, 0) }
  tab = open_game()
  tab.store(:local, "stars", json.encode(stars))
  tab.click("More jobs")
  for across in [320, 375, 700] {
    tab.resize(across, 800)
    tiles = tab.bounding_boxes(css(".tile"))
    parts = tab.bounding_boxes(css(".tile > :is(strong, .picture, .done)"))
    expect parts.size == 180
    for i, tile in tiles {
      (number, picture, star) = (parts[3 * i], parts[3 * i + 1], parts[3 * i + 2])
      expect tile.x < number.x and number.x + number.width < picture.x
      expect picture.x + picture.width < star.x and star.x + star.width < tile.x + tile.width
    }
  }
}

test "a later job has its own task, hint, scenery and load" {
  tab = open_game()
  choose_from_board(tab, 8)
  expect job_tag(tab) == "Job 8: Bumps" and tab.count(css(".tile")) == 0
  expect advice(tab) == "A storm has buried the beach huts. Mind the hump under the lowest bridge!"
  expect tab.attribute(css("#scene"), "class") is some(names) and names.contains("at-beach")
  tab.click("Hint")
  expect advice(tab).ends_with("Face the truck, and park in the middle.")
  drive_to(tab, 200)
  choose_from_board(tab, 11)
  expect tab.value("Drive") == "-460"
  choose_from_board(tab, 8)
  expect tab.value("Drive") == "200"
}

fn press_all(tab: BrowserTab, keys: [Str]) {
  for key in keys { tab.press(key) }
}

test "the board works by keyboard, and opens at the current job" {
  tab = open_game()
  tab.press_in("More jobs", "enter")
  press_all(tab, ["left", "up", "tab", "right", "down", "down", "left", "up", "enter"])
  expect job_tag(tab) == "Job 8: Bumps" and tab.is_focused("More jobs")
  tab.press("enter")
  expect tab.is_focused("8 Bumps") and tab.texts(css("[aria-current=true]")) == ["8 Bumps"]
  press_all(tab, ["end", "down", "right"])
  expect tab.is_focused("60 Balance")
  press_all(tab, ["home", "escape"])
  expect tab.count(css(".tile")) == 0 and job_tag(tab) == "Job 8: Bumps"
}

test "the board and its button fit any window, and Down goes to the tile below" {
  set_time_limit(120s)
  tab = open_game()
  choose_from_board(tab, 50)
  for (across, down) in [(320, 568), (390, 800), (667, 375), (800, 600), (1260, 720)] {
    tab.resize(across, down)
    expect is_in_window(tab, "More jobs", across, down)
    expect not tab.overflows_horizontally(css("html"))
    tab.click("More jobs")
    targets = [css("dialog"), css("#job-50"), "Close"]
    expect targets.all(target => is_in_window(tab, target, across, down))
    expect not tab.overflows_horizontally(css("dialog"))
    expect not tab.overflows_horizontally(css("#job-5"))
    tab.press("down")
    (above, below) = (tab.bounding_box(css("#job-50")), tab.bounding_box(css(".tile:focus")))
    expect above.height >= 44.0 and below.x == above.x
    expect above.height < below.y - above.y < 2.0 * above.height
    tab.click("Close")
  }
}
