import test_tabs
import ../player { advice, choose_job, curl_arm, drive_to, open_game, transform_of }

with test_tabs

const drawn_bucket = "#scene .for-small_bucket"

test "a tool is loaded, slid, stood up and unloaded, and is drawn where it's put" {
  tab = open_game()
  expect tab.is_visible("0 of 1 aboard") and tab.is_disabled("Slide the small bucket left")
  tab.click("Load the small bucket")
  expect tab.is_visible("1 of 1 aboard")
  expect transform_of(tab, drawn_bucket) == "translate(8450 1500) rotate(0.000)"
  tab.click("Slide the small bucket left")
  expect transform_of(tab, drawn_bucket) == "translate(8400 1500) rotate(0.000)"

  // Upright, it's 620 wide from 8550, and is drawn from its bottom right corner.
  tab.click("Stand the small bucket up")
  expect transform_of(tab, drawn_bucket) == "translate(9170 1500) rotate(90.000)"
  expect tab.is_visible("Lay the small bucket down")
  tab.click("Unload the small bucket")
  expect transform_of(tab, drawn_bucket) == "translate(2700 -1750) rotate(0.000)"
  expect tab.is_visible("0 of 1 aboard")
}

test "a tool won't slide off the end of the trailer" {
  tab = open_game()
  tab.click("Load the small bucket")
  tab.click("Slide the small bucket right")
  expect advice(tab) == "There's no room for the small bucket there."
  expect transform_of(tab, drawn_bucket) == "translate(8450 1500) rotate(0.000)"
}

test "the arm can't be driven through a tool" {
  tab = open_game()
  tab.click("Load the small bucket")
  tab.click("Stand the small bucket up")
  drive_to(tab, 590)
  expect advice(tab) == "Bump! That would push the digger's bucket into the small bucket."
}

test "a tool that has no room to stand up where it lies goes to the nearest gap that has" {
  tab = open_game()
  choose_job(tab, "Mountain")
  drive_to(tab, 300)
  tab.click("Turn round")
  drive_to(tab, 510)
  curl_arm(tab, 6)
  tab.click("Load the big bucket")
  tab.click("Load the rock breaker")

  // It lies under the arm. The gap behind the tracks begins at 6600, and upright it's 520 wide.
  tab.press_in("Stand the rock breaker up", "enter")
  expect transform_of(tab, "#scene .for-breaker") == "translate(7120 900) rotate(90.000)"
}

test "when no gap is left, it says so, and making room mends it" {
  tab = open_game()
  choose_job(tab, "Dino dig")
  drive_to(tab, 150)
  curl_arm(tab, 6)
  for name in ["big bucket", "small bucket", "rock breaker", "drill"] {
    tab.click("Load the {name}")
  }

  expect advice(tab) == "No gap is big enough for the drill. Move something to make room."
  tab.click("Unload the big bucket")
  tab.click("Load the drill")
  expect tab.is_visible("Unload the drill") and tab.is_visible("3 of 4 aboard")
}
