// What a hump does to a load that the yard had no warning for, and what the page says about it.
import test_tabs { css }
import ./player {
  advice, bend, choose_from_board, choose_job, curl_arm, drive_to, make_trip, open_game, readings,
  transform_of,
}

with test_tabs

test "a load that looks good in the yard can still scrape on a hump" {
  tab = open_game()
  choose_job(tab, "Beach")
  drive_to(tab, 300)
  tab.click("Turn round")
  drive_to(tab, 530)
  bend(tab, "Stick", -50)
  bend(tab, "Bucket", -40)
  bend(tab, "Boom", 8)
  tab.click("Load the big bucket")
  tab.click("Load the small bucket")
  expect advice(tab).starts_with("That looks good from here.")
  make_trip(tab)
  expect advice(tab) == "Scrape! The hump caught the digger's bucket."
  expect tab.texts(css(".route .failed")) == ["Hump 25 cm"]
  tab.click("Back to the yard")
  expect advice(tab)
    == "The tail dips on a hump. Lift the digger's bucket, or bring it onto the trailer."
}

test "a hump tips the truck into a bucket that's right up against it" {
  tab = open_game()
  choose_from_board(tab, 12)
  drive_to(tab, 590)
  expect tab.value("Drive") == "450"
  tab.click("Load the big bucket")
  make_trip(tab)
  expect advice(tab) == "Clunk! The hump tipped the truck into the digger's bucket."
  expect tab.texts(css(".route .failed")) == ["Hump 30 cm"]
  tab.click("Back to the yard")
  expect advice(tab)
    == "The cab rocks on a hump. Leave more room between it and the digger's bucket."
}

test "a hump under a bridge catches a tool that was under the dotted line" {
  tab = open_game()
  choose_job(tab, "Mountain")
  drive_to(tab, 300)
  tab.click("Turn round")
  drive_to(tab, 510)
  curl_arm(tab, 6)
  for name in ["big bucket", "rock breaker", "drill"] { tab.click("Load the {name}") }

  // The drill stands on the step, which makes 1.50 + 1.90 m.
  expect readings(tab)[0] == "3.40 m of 3.50 m"
  make_trip(tab)
  expect advice(tab) == "Bonk! The 3.50 m bridge caught the drill."

  // The drive axle is on the hump, so the truck leans forward. The kingpin is 23 cm up, in 7.6 m.
  expect transform_of(tab, ".tractor").contains("rotate(-")
  expect transform_of(tab, ".towed").contains("rotate(1.7")
  tab.click("Back to the yard")
  expect advice(tab).starts_with("A hump lifted the drill into the bridge.")
}

test "a tool that a hump lifts isn't called too tall just because the arm is" {
  tab = open_game()
  choose_job(tab, "Mountain")
  drive_to(tab, 300)
  tab.click("Turn round")
  drive_to(tab, 510)
  curl_arm(tab, 18)
  for name in ["big bucket", "rock breaker", "drill"] { tab.click("Load the {name}") }
  expect readings(tab)[0] == "3.55 m of 3.50 m"

  // The drill is 3.40 m high, and gets to the bridge before the arm does.
  make_trip(tab)
  expect advice(tab) == "Bonk! The 3.50 m bridge caught the drill."
  tab.click("Back to the yard")
  expect advice(tab).starts_with("A hump lifted the drill into the bridge.")
}
