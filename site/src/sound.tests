import test_tabs { css, open_tab, wait }
import ./player { advice, curl_arm, drive_to, load_for_farm, make_trip, open_game, transform_of }
import ./speaker { Note, Speaker }

with test_tabs

test "turning the sound off lasts through a reload" {
  tab = open_tab("/")
  expect tab.attribute("Sound", "aria-pressed") == "true"
  tab.click("Sound")
  tab.reload()
  expect tab.attribute("Sound", "aria-pressed") == "false"
}

test "a double click on Go, and honking all the way, don't restart or end the trip" {
  set_time_limit(120s)
  tab = open_game()
  load_for_farm(tab)
  tab.click("Sound")
  tab.double_click("Go!")
  for _ in 0..15 {
    tab.click("Honk!")
    wait(1s)
  }

  expect advice(tab).starts_with("You made it!")
  expect tab.browser_messages() == []
}

type Ear {}

Ear is Speaker {
  fn wake(self) {}

  fn play(self, _note: Note) {}
}

// The pitches that notes start at, over some time.
fn heard_for(time: Duration) -> List<F64> {
  earlier = Speaker.play.calls.size
  wait(time)
  Speaker.play.calls[earlier..].map(call => call.args.note.from)
}

// The pitches that notes start at while the player does something, apart from the engines'.
fn effects_of(play: fn()) -> List<F64> {
  earlier = Speaker.play.calls.size
  play()
  Speaker.play.calls[earlier..]
    .map(call => call.args.note.from)
    .filter(pitch => pitch != 85.0 and pitch != 150.0)
}

test "loading, a refusal, setting off, a crash and arriving each have their own notes"
    with Speaker = Ear {} {
  tab = open_game()
  tab.click("Sound")
  expect effects_of(() => tab.click("Load the small bucket")) == [520.0]
  expect effects_of(() => tab.click("Slide the small bucket right")) == [170.0]
  expect effects_of(() => drive_to(tab, 300)) == []
  expect effects_of(() => tab.click("Go!")) == [233.0, 294.0, 349.0]
  expect effects_of(() => wait(20s)) == [320.0] and advice(tab).starts_with("Bonk!")
  tab.click("Back to the yard")
  curl_arm(tab, 6)
  expect effects_of(() => tab.click("Go!")) == [233.0, 294.0, 349.0]
  expect effects_of(() => wait(20s)) == [523.0, 659.0, 784.0, 1047.0]
}

test "with the sound off, no note is played at all" with Speaker = Ear {} {
  tab = open_game()
  load_for_farm(tab)
  tab.click("Slide the small bucket right")
  make_trip(tab)
  expect advice(tab).starts_with("You made it!") and Speaker.play.calls.is_empty()
}

test "a hidden tab is silent, and its trip goes on with its noise when it's shown"
    with Speaker = Ear {} {
  tab = open_game()
  tab.click("Sound")
  load_for_farm(tab)
  tab.click("Go!")
  expect heard_for(2s).has(85.0)
  tab.hide()
  paused_at = transform_of(tab, ".towed")
  wait(1s)
  expect heard_for(59s) == []
  expect transform_of(tab, ".towed") == paused_at

  tab.show()
  expect heard_for(500ms).has(85.0) and transform_of(tab, ".towed") != paused_at
  wait(20s)
  expect tab.texts(css(".gold + .place")) == ["Farm"]
  expect tab.attribute("Sound", "aria-pressed") == "true"
}

test "a tab that's hidden while the digger drives up the ramp is silent" with Speaker = Ear {} {
  tab = open_game()
  tab.click("Sound")
  tab.type("Drive", "300")
  expect heard_for(1s).has(150.0)
  tab.hide()
  wait(1s)
  expect heard_for(59s) == []
  tab.show()
  expect heard_for(500ms).has(150.0)
}
