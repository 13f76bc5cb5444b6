// Setting off, the trip, and coming back to the yard.
import test_tabs { css, wait }
import ./player {
  advice, curl_arm, drive_to, load_for_farm, make_trip, open_game, transform_of, weights,
}

with test_tabs

test "the truck won't leave without the digger or a tool" {
  tab = open_game()
  make_trip(tab)
  expect advice(tab) == "Wait! The digger has to be all the way on the trailer."
  drive_to(tab, 300)
  make_trip(tab)
  expect advice(tab) == "Wait! Don't forget the small bucket."
  expect transform_of(tab, ".towed") == "translate(0 0) rotate(0.000)"
}

test "a good load gets all the way, and can't be changed on the road" {
  tab = open_game()
  load_for_farm(tab)
  tab.click("Go!")
  expect tab.is_disabled("Boom") and tab.is_disabled("Unload the small bucket")
  expect tab.count(css(".bollard.down")) == 0
  wait(20s)
  expect advice(tab) == "You made it! Everything got there without a scratch."
  expect transform_of(tab, ".towed") == "translate(56000 0) rotate(0.000)"
  expect tab.count(css(".crash")) == 0 and tab.count(css(".confetti")) > 0
}

test "a tall load stops against the bridge, and comes back as it was to be mended" {
  tab = open_game()
  drive_to(tab, 300)
  tab.click("Load the small bucket")
  make_trip(tab)
  expect advice(tab) == "Bonk! The 4.20 m bridge caught the stick."

  // The bridge's middle is at 46 m, so its near bottom corner is at 44.3 m.
  expect transform_of(tab, ".crash") == "translate(44300 4200)"
  expect transform_of(tab, ".span") == "translate(0 4200)"
  expect tab.count(css(".confetti")) == 0

  tab.click("Back to the yard")
  expect advice(tab) == "Get the stick lower. It has to fit under 4.20 m."
  expect tab.count(css(".culprits polygon")) == 3 and tab.value("Drive") == "300"
  curl_arm(tab, 6)
  expect tab.count(css(".culprits polygon")) == 0
  make_trip(tab)
  expect advice(tab).starts_with("You made it!")
}

test "an overloaded axle is stopped at the weighbridge, before it gets to the bridge" {
  tab = open_game()
  drive_to(tab, 150)
  tab.click("Load the small bucket")
  tab.click("Turn round")
  on_trailer = weights(tab, ".scale.over")[0]
  make_trip(tab)
  expect advice(tab)
    == "Stop! The trailer axle has {(on_trailer - 9000).with_commas()} kg too much on it."
  expect transform_of(tab, ".towed") == "translate(15500 0) rotate(0.000)"
  expect tab.count(css(".bollard.down")) == 0 and tab.count(css(".stop.lit")) == 1
}

test "setting off stops a lever that's still moving" {
  tab = open_game()
  load_for_farm(tab)
  tab.type("Boom", "240")
  tab.click("Go!")
  boom = transform_of(tab, ".boom")
  wait(20s)
  expect advice(tab).starts_with("You made it!")
  expect transform_of(tab, ".boom") == boom
}

test "a button that's still held when the truck sets off moves nothing, not even its slider" {
  tab = open_game()
  load_for_farm(tab)
  tab.point_at("Boom up", 5.0, 5.0)
  tab.pointer_down()
  wait(200ms)
  tab.press_in("Go!", "enter")
  boom = tab.value("Boom")
  always(() => tab.value("Boom") == boom, () => wait(1s))
  tab.pointer_up()
  tab.click("Back to the yard")
  wait(1s)
  expect tab.value("Boom") == boom
}

test "a trip that's called off starts again from the yard" {
  tab = open_game()
  load_for_farm(tab)
  tab.click("Go!")
  wait(4s)
  tab.click("Back to the yard")
  wait(1s)
  expect transform_of(tab, ".towed") == "translate(0 0) rotate(0.000)"
  tab.click("Go!")
  wait(4s)
  expect advice(tab) == "Here we go! Next stop: Farm."
}
