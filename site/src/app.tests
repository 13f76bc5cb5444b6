import test_tabs { wait }
import ./player { advice, amounts, make_trip, open_game, readings, star }

with test_tabs

test "the README's walk through the farm earns a gold star" {
  tab = open_game()
  tab.press_in("Drive", "end")
  wait(5s)
  expect advice(tab) == "Bump! That would push the digger's bucket into the truck."
  for joint in ["Bucket", "Stick", "Boom"] {
    tab.press_in(joint, "home")
    wait(5s)
  }

  expect advice(tab) == "Bump! That would push the digger's bucket into the trailer."
  expect readings(tab)[0] == "3.95 m of 4.20 m"
  tab.click("Load the small bucket")
  expect amounts(tab)[1..] == ["5,588 kg", "7,119 kg", "3,843 kg"]
  expect advice(tab).starts_with("That looks good from here.")
  make_trip(tab)
  expect advice(tab).starts_with("You made it!") and star(tab) == "Gold star"
}

test "a child pressing things at random breaks nothing" {
  set_time_limit(120s)
  tab = open_game()
  tab.run_random_steps(150)
}
