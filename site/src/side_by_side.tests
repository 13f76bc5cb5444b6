// One random game, played in two browsers at once. The first also has a button pressed after each
// move, so that a test can show that the button changes nothing.
import random
import test_tabs { BrowserTab, css, wait }
import ./player { choose_from_board, drive_to, open_game }
import ./rules/pose { Lever }

pub type Pair { tabs: List<BrowserTab>, rng: random.Rng }

// Both start in job 8, with everything aboard.
pub fn Pair.new(seed: Int) -> Pair {
  tabs: List<BrowserTab> = [open_game(), open_game(browser: "other")]
  for tab in tabs {
    choose_from_board(tab, 8)
    drive_to(tab, 300)
    for name in ["drill", "big bucket"] { tab.click("Load the {name}") }
  }

  Pair { tabs, rng: random.new(seed) }
}

pub fn Pair.both(self) -> (BrowserTab, BrowserTab) { (@tabs[0], @tabs[1]) }

const buttons: List<Str> = [
  "Turn round",
  "Hint",
  "Slide the drill left",
  "Slide the big bucket right",
  "Boom up",
]

// They move at the same time, so that their frames match. A lever is often still moving.
pub fn Pair.move_and_press(edit self, extra_button: Str) {
  if @rng.below(2) == 0 {
    lever = @rng.choice(Lever.all) else panic("there are levers")
    least = if lever == :drive { 160 } else { lever.least }
    setting = @rng.between(least / 20, lever.most / 20) * 20
    for tab in @tabs { tab.type(lever.label, "{setting}") }
  } else {
    button = @rng.choice(buttons) else panic("there are buttons")
    for tab in @tabs { tab.click(button) }
  }

  // The test's browser runs a frame after any click, so the second tab gets a harmless one.
  wait(200ms)
  @tabs[0].click(extra_button)
  @tabs[1].click(css("h1"))
  wait(200ms)
}

pub fn Pair.make_trips(self) {
  for tab in @tabs { tab.click("Go!") }
  wait(20s)
}
