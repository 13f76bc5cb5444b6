import test_tabs { open_tab, wait }
import ./player { advice, load_for_farm, open_game }

with test_tabs

test "turning the sound off lasts through a reload" {
  tab = open_tab("/")
  expect tab.attribute("Sound", "aria-pressed") == "true"
  tab.click("Sound")
  tab.reload()
  expect tab.attribute("Sound", "aria-pressed") == "false"
}

test "a double click on Go, and honking all the way, don't restart or end the trip" {
  set_time_limit(120s)
  tab = open_game()
  load_for_farm(tab)
  tab.click("Sound")
  tab.double_click("Go!")
  for _ in 0..15 {
    tab.click("Honk!")
    wait(1s)
  }

  expect advice(tab).starts_with("You made it!")
  expect tab.browser_messages() == []
}
