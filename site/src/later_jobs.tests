// Three of the later jobs, played as their owner described them.
import test_tabs { BrowserTab, css }
import ./player {
  advice, bend, choose_from_board, curl_arm, drive_to, make_trip, open_game, put_tool, readings,
}

with test_tabs

fn expect_job(tab: BrowserTab, tools: List<Text>, road: [(Str, Int)]) {
  expect tab.texts(css(".tool-row strong")) == tools
  expect tab.texts(css(".route li")) == road.map(stop => "{stop.0}")
  for (label, meters) in road {
    sign = match label {
      "Weigh" => ".bollard"
      else => if label.starts_with("Hump") { "polygon" } else { ".span" }
    }

    expect tab.count(css(".obstacle[transform='translate({meters}000 0)']:has({sign})")) > 0
  }
}

test "in job 8, the hump lifts a load that's all green into the bridge" {
  set_time_limit(120s)
  tab = open_game()
  choose_from_board(tab, 8)
  expect_job(
    tab,
    ["Big bucket", "Drill"],
    [("Weigh", 28), ("Bridge 4.00 m", 46), ("Hump 30 cm", 68), ("Bridge 3.60 m", 68)],
  )

  drive_to(tab, 300)
  curl_arm(tab, 18)
  put_tool(tab, :drill, 1000, is_upright: true)
  put_tool(tab, :big_bucket, 8100)
  expect readings(tab)
    == ["3.55 m of 3.60 m", "7,591 kg of 7,700", "5,962 kg of 6,100", "3,747 kg of 4,500"]
  expect tab.count(css(".over")) == 0
  make_trip(tab)
  expect advice(tab) == "Bonk! The 3.60 m bridge caught the stick."
  tab.click("Back to the yard")
  bend(tab, "Boom", 6)
  make_trip(tab)
  expect advice(tab).starts_with("You made it!")
}

test "job 9 needs the weight further forward than the usual fold can take it" {
  set_time_limit(120s)
  tab = open_game()
  choose_from_board(tab, 9)
  expect_job(tab, ["Small bucket"], [("Weigh", 28), ("Hump 20 cm", 46), ("Bridge 4.20 m", 64)])
  drive_to(tab, 300)
  tab.click("Turn round")
  drive_to(tab, 590)
  curl_arm(tab, 6)
  put_tool(tab, :small_bucket, 8450)
  make_trip(tab)
  expect advice(tab) == "Stop! The trailer axle has 665 kg too much on it."

  tab.click("Back to the yard")
  tab.click("Unload the small bucket")
  drive_to(tab, 300)
  tab.click("Turn round")
  expect advice(tab).starts_with("Lift the arm first")
  bend(tab, "Boom", 45)
  tab.click("Turn round")
  bend(tab, "Boom", 25)
  drive_to(tab, 520)
  put_tool(tab, :small_bucket, 2500)
  expect readings(tab)
    == ["4.01 m of 4.20 m", "5,109 kg of 5,200", "7,561 kg of 7,700", "3,880 kg of 4,500"]
  make_trip(tab)
  expect advice(tab).starts_with("You made it!")
}

test "job 12 needs the arm out beyond the tail, and clear of the hump" {
  set_time_limit(120s)
  tab = open_game()
  choose_from_board(tab, 12)
  expect_job(tab, ["Big bucket"], [("Hump 30 cm", 28), ("Weigh", 46), ("Bridge 3.50 m", 64)])
  drive_to(tab, 150)
  tab.click("Turn round")
  curl_arm(tab, 6)
  put_tool(tab, :big_bucket, 3000)
  make_trip(tab)
  expect advice(tab) == "Stop! The drive axle has 349 kg too much on it."

  tab.click("Back to the yard")
  for (joint, degrees) in [("Boom", 30), ("Stick", -50), ("Bucket", -60), ("Boom", 8)] {
    bend(tab, joint, degrees)
  }

  make_trip(tab)
  expect advice(tab) == "Scrape! The hump caught the digger's bucket."

  tab.click("Back to the yard")
  bend(tab, "Boom", 10)
  bend(tab, "Bucket", 10)
  expect readings(tab)[1..] == ["11,429 kg of 11,500", "2,004 kg of 2,100", "3,417 kg of 4,500"]
  make_trip(tab)
  expect advice(tab).starts_with("You made it!")
}
