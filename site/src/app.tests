import test_tabs { css, wait }
import ./player { choose_job, drive_to, open_game, transform_of }

with test_tabs

test "the page fits a phone, a tablet and a laptop" {
  (width, height) = each((360, 740), (768, 1024), (1120, 700), (1280, 720))
  tab = open_game()
  choose_job(tab, "Dino dig")
  tab.resize(width, height)
  expect not tab.overflows_horizontally(css("html"))
  expect not tab.overflows_horizontally(css("[aria-label='Spare tools']"))
}

test "on a phone, the picture follows the digger from the ground to the trailer" {
  tab = open_game()
  tab.resize(390, 800)
  wait(1s)
  scene = tab.bounding_box(css("#scene"))
  expect tab.bounding_box(css(".digger")).x >= scene.x
  drive_to(tab, 300)
  truck = tab.bounding_box(css(".tractor"))
  expect tab.bounding_box(css(".trailer")).x >= scene.x and truck.x + truck.width <= scene.width
}

test "a child pressing things at random breaks nothing" {
  set_time_limit(120s)
  tab = open_game()
  tab.run_random_steps(150)
}

test "the first job points at the digger, then at the tool, and then at nothing" {
  tab = open_game()
  expect transform_of(tab, ".drag-me") == "translate(-4600 2300)"
  drive_to(tab, 300)
  expect transform_of(tab, ".drag-me") == "translate(3425 -1140)"
  tab.click("Load the small bucket")
  expect tab.count(css(".drag-me")) == 0
}

test "the instructions open and close" {
  tab = open_game()
  tab.click("How to play")
  expect tab.count(css("dialog li")) == 5
  tab.click("Let's play")
  expect tab.count(css("dialog li")) == 0
}
