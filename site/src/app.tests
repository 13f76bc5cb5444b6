import test_tabs { css, wait }
import ./player { drive_to, open_game, transform_of }

with test_tabs

test "a child pressing things at random breaks nothing" {
  set_time_limit(120s)
  tab = open_game()
  tab.run_random_steps(150)
}

test "the first job points at the digger, then at the tool, and then at nothing" {
  tab = open_game()
  expect transform_of(tab, ".drag-me") == "translate(-4600 2300)"
  drive_to(tab, 300)
  expect transform_of(tab, ".drag-me") == "translate(3425 -1140)"
  tab.click("Load the small bucket")
  expect tab.count(css(".drag-me")) == 0
}

test "the instructions open and close" {
  tab = open_game()
  tab.click("How to play")
  expect tab.count(css("dialog li")) == 5
  tab.click("Let's play")
  expect tab.count(css("dialog li")) == 0
}
