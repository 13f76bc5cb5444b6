import test_tabs { css, open_tab, wait }
import ./player { advice, load_for_farm, open_game, transform_of }
import ./speaker { Note, Speaker }

with test_tabs

test "turning the sound off lasts through a reload" {
  tab = open_tab("/")
  expect tab.attribute("Sound", "aria-pressed") == "true"
  tab.click("Sound")
  tab.reload()
  expect tab.attribute("Sound", "aria-pressed") == "false"
}

test "a double click on Go, and honking all the way, don't restart or end the trip" {
  set_time_limit(120s)
  tab = open_game()
  load_for_farm(tab)
  tab.click("Sound")
  tab.double_click("Go!")
  for _ in 0..15 {
    tab.click("Honk!")
    wait(1s)
  }

  expect advice(tab).starts_with("You made it!")
  expect tab.browser_messages() == []
}

type Ear {}

Ear is Speaker {
  fn wake(self) {}

  fn play(self, _note: Note) {}
}

// The pitches that notes start at, over some time.
fn heard_for(time: Duration) -> List<F64> {
  earlier = Speaker.play.calls.size
  wait(time)
  Speaker.play.calls[earlier..].map(call => call.args.note.from)
}

test "a hidden tab is silent, and its trip goes on with its noise when it's shown"
    with Speaker = Ear {} {
  tab = open_game()
  tab.click("Sound")
  load_for_farm(tab)
  tab.click("Go!")
  expect heard_for(2s).has(85.0)
  tab.hide()
  paused_at = transform_of(tab, ".towed")
  wait(1s)
  expect heard_for(59s) == []
  expect transform_of(tab, ".towed") == paused_at

  tab.show()
  expect heard_for(500ms).has(85.0) and transform_of(tab, ".towed") != paused_at
  wait(20s)
  expect tab.texts(css(".gold + .place")) == ["Farm"]
  expect tab.attribute("Sound", "aria-pressed") == "true"
}

test "a tab that's hidden while the digger drives up the ramp is silent" with Speaker = Ear {} {
  tab = open_game()
  tab.click("Sound")
  tab.type("Drive", "300")
  expect heard_for(1s).has(150.0)
  tab.hide()
  wait(1s)
  expect heard_for(59s) == []
  tab.show()
  expect heard_for(500ms).has(150.0)
}
