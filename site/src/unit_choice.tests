import test_tabs { BrowserTab, css, open_tab, wait }
import ./player {
  advice, bend, choose_from_board, choose_job, curl_arm, drawn_digger, drive_to, make_trip,
  open_game, put_tool, readings, start_over, transform_of, weights,
}
import ./side_by_side { Pair }

with test_tabs

fn chosen(tab: BrowserTab) -> List<Text> { tab.texts(css(".segmented [aria-pressed=true]")) }

// Whether any weight on the page or in the picture is in this unit.
fn has_weight_in(tab: BrowserTab, unit: Str) -> Bool {
  text = tab.texts(css("main, .scale")).join(" ")
  List.filled_by(10, digit => "{digit} {unit}").any(ending => text.contains(ending))
}

test "the farm reads in pounds, and then just as it did in kilograms" {
  tab = open_game()
  before = tab.screen()
  expect chosen(tab) == ["kg"] and has_weight_in(tab, "kg") and not has_weight_in(tab, "lb")
  tab.click("lb")
  expect chosen(tab) == ["lb"] and has_weight_in(tab, "lb") and not has_weight_in(tab, "kg")
  expect readings(tab)
    == ["4.32 m of 4.20 m", "3,968 lb of 19,842", "6,411 lb of 17,637", "7,699 lb of 9,921"]
  expect tab.texts(css(".scale")) == ["3,968 lb", "6,411 lb", "7,699 lb"]
  expect tab.texts(css(".total")) == ["18,078 lb"]
  tab.click("kg")
  expect tab.screen() == before
  expect tab.texts(css(".scale")) == ["1,800 kg", "2,908 kg", "3,492 kg"]
}

test "a reason stays up, and the choice lasts through other jobs, starting over and a reload" {
  tab = open_game()
  tab.click("Go!")
  tab.click("lb")
  wait(1s)
  expect advice(tab) == "Wait! The digger has to be all the way on the trailer."
  choose_job(tab, "Dino dig")
  start_over(tab)
  tab.reload()
  choose_job(tab, "Dino dig")
  expect tab.texts(css(".tool-row strong"))
    == ["Big bucket", "Small bucket", "Rock breaker", "Drill"]
  expect tab.texts(css(".tool-row small")) == ["1,433 lb", "772 lb", "1,984 lb", "992 lb"]
}

test "the switch works by keyboard, in the yard and on the road, and the star is still gold" {
  set_time_limit(120s)
  tab = open_game()
  choose_from_board(tab, 9)
  tab.focus("Load the small bucket")
  for key in ["tab", "tab", "enter"] { tab.press(key) }
  drive_to(tab, 300)
  curl_arm(tab, 25)
  drive_to(tab, 520)
  put_tool(tab, :small_bucket, 2500)
  expect readings(tab)
    == ["4.01 m of 4.20 m", "11,263 lb of 11,464", "16,669 lb of 16,976", "8,554 lb of 9,921"]
  expect tab.texts(css(".total")) == ["36,486 lb"] and tab.count(css(".over")) == 0

  tab.click("Go!")
  for (key, total) in [("space", "16,550 kg"), ("enter", "36,486 lb")] {
    wait(2s)
    tab.press("tab")
    tab.press(key)
    expect tab.texts(css(".total")) == [total] and advice(tab).starts_with("Here we go!")
  }

  wait(20s)
  expect advice(tab).starts_with("You made it!") and tab.count(css(".job-tag .gold")) == 1
}

test "the weighbridge's message changes unit, and the truck stays where it is" {
  set_time_limit(120s)
  tab = open_game()
  choose_from_board(tab, 9)
  drive_to(tab, 300)
  tab.click("Turn round")
  drive_to(tab, 590)
  curl_arm(tab, 6)
  put_tool(tab, :small_bucket, 8450)
  make_trip(tab)
  expect advice(tab) == "Stop! The trailer axle has 665 kg too much on it."
  stopped_at = transform_of(tab, ".towed")
  tab.click("lb")
  wait(1s)
  expect advice(tab) == "Stop! The trailer axle has 1,466 lb too much on it."
  expect transform_of(tab, ".towed") == stopped_at and not has_weight_in(tab, "kg")
  expect tab.texts(css(".scale.over")) == ["12,930 lb"]
    and readings(tab)[1] == "12,930 lb of 11,464"
}

test "the weighbridge's pounds are the axle's reading less its limit, and not the nearest pound" {
  tab = open_game()
  drive_to(tab, 300)
  tab.click("Load the small bucket")
  tab.click("Turn round")
  bend(tab, "Stick", -95)
  make_trip(tab)
  expect advice(tab) == "Stop! The trailer axle has 23 kg too much on it."

  // The nearest pound to 23 kg would be 51.
  tab.click("lb")
  expect advice(tab) == "Stop! The trailer axle has 50 lb too much on it."
  expect readings(tab)[1] == "19,892 lb of 19,842"
}

// All that's judged, and none of the weights' figures.
fn judged(tab: BrowserTab) -> List<Text> {
  red_scales =
    [1300, 8700, 11_300].map(x => "{tab.count(css(".scale.over[transform='translate({x} 0)']"))}")
  [transform_of(tab, ".towed")] + drawn_digger(tab) + tab.texts(css(".over .name")) + red_scales
}

test "a game goes the same way while the unit is switched, and its pounds always add up" {
  set_time_limit(120s)
  var pair = Pair(each(1..=3))
  (switched, plain) = pair.both()
  for move in 0..25 {
    is_in_pounds = move % 3 != 2
    pair.move_and_press(if is_in_pounds { "lb" } else { "kg" })
    expect judged(switched) == judged(plain) and advice(switched) == advice(plain)
    expect not has_weight_in(switched, if is_in_pounds { "kg" } else { "lb" })
    if not is_in_pounds { continue }

    (pounds, kilograms) = (weights(switched, ".scale", unit: "lb"), weights(plain, ".scale"))
    expect weights(switched, ".gauge strong", unit: "lb") == pounds
    expect pounds.sum() == 38_140  // That's 17,300 kg.
    expect weights(switched, ".total", unit: "lb") == [38_140]
    expect [0, 1, 2].all(i => (F64(pounds[i]) - F64(kilograms[i]) * 2.20462).abs() < 1.0)
  }

  pair.make_trips()
  expect not switched.is_visible("Go!") and judged(switched) == judged(plain)
}

test "another tab follows the choice, and keeps its own message" {
  tab = open_game()
  other = open_tab("/")
  other.click("Hint")
  hint = advice(other)
  tab.click("lb")
  wait(1s)
  expect chosen(other) == ["lb"] and not has_weight_in(other, "kg") and advice(other) == hint
}

test "a choice that can't be read counts as kilograms, and one that can't be saved still works" {
  tab = open_game()
  tab.store(:local, "unit", `"stone"`)
  tab.reload()
  expect chosen(tab) == ["kg"]
  tab.set_storage_full(true)
  tab.click("lb")
  expect chosen(tab) == ["lb"] and tab.texts(css(".total")) == ["18,078 lb"]
}
