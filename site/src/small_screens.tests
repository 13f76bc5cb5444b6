import test_tabs { BoundingBox, BrowserTab, css, wait }
import ./player { advice, choose_from_board, drive_to, numbers_in, open_game }
import ./rules/job { all_jobs }

with test_tabs

// The browser lays things out in 64ths of a pixel.
const slack = 0.1

fn foot_of(it: BoundingBox) -> F64 { it.y + it.height }

// These are all whole in the window, each below the one before, so none covers another.
fn expect_in_view(tab: BrowserTab, selectors: [Str], window: (Int, Int)) {
  var above = 0.0
  for selector in selectors {
    it = tab.bounding_box(css(selector))
    is_whole = 0.0 <= it.x and it.x + it.width <= F64(window.0) and foot_of(it) <= F64(window.1)
    expect (window, selector, is_whole, it.y >= above - slack) == (window, selector, true, true)
    above = foot_of(it)
  }
}

const pinned: List<Str> = ["#scene", ".strip", ".coach p"]

fn scroll_down(tab: BrowserTab, pixels: F64) {
  tab.scroll_by(css(".stage"), 0.0, pixels)
  wait(1s)
}

test "the picture, the weights and the board all change from narrow to wide at 700 pixels" {
  (across, is_narrow, millimeters, from, to) =
    each((699, true, 14_200.0, 1, 4), (700, false, 20_000.0, 4, 10))
  tab = open_game()
  tab.resize(across, 800)
  expect numbers_in(tab, "#scene", "viewBox")[2] == millimeters
  expect tab.texts(css(".strip .reading")).size == if is_narrow { 3 } else { 0 }
  if is_narrow {
    gap = tab.bounding_box(css(".strip")).y - foot_of(tab.bounding_box(css("#scene")))
    expect gap.abs() <= slack
  }

  tab.click("More jobs")
  tab.press_in(css("#job-{from}"), "down")
  expect tab.is_focused(css("#job-{to}"))
  expect tab.bounding_box(css("#job-{to}")).x == tab.bounding_box(css("#job-{from}")).x
}

test "on a wide phone or a small tablet, the reason for a refusal isn't behind the picture" {
  set_time_limit(120s)
  window = each((480, 800), (540, 720), (600, 960))
  tab = open_game(has_touch: true)
  tab.resize(window.0, window.1)
  choose_from_board(tab, 6)
  drive_to(tab, 300)
  tab.tap("Load the drill")
  tab.tap("Slide the drill right")
  expect advice(tab) == "There's no room for the drill there."
  expect_in_view(tab, pinned, window)
  scroll_down(tab, 2000.0)
  expect_in_view(tab, pinned, window)
}

test "in any narrow window, the picture and message stay in view, and each control can clear them" {
  set_time_limit(120s)
  tab = open_game(has_touch: each(false, true))
  wordiest = all_jobs.max_by(job => job.hint().size) else panic("there are jobs")
  choose_from_board(tab, wordiest.number())
  tab.click("Hint")
  controls = css(".buttons button, .panels button, .panels input")
  for across in [320, 400, 479, 480, 590, 699] {
    for down in [600, 700, 1000] {
      tab.resize(across, down)
      scroll_down(tab, -2000.0)
      expect_in_view(tab, pinned, (across, down))
      at_top = foot_of(tab.bounding_box(css(".coach p")))
      expect tab.bounding_boxes(controls).all(it => it.y >= at_top)

      // Each control starts below the message and ends above the window's foot, and fits between.
      scroll_down(tab, 2000.0)
      expect_in_view(tab, pinned, (across, down))
      (stage, message) = (tab.bounding_box(css(".stage")), tab.bounding_box(css(".coach p")))
      expect message.y - foot_of(stage) < 10.0
      room = F64(down) - foot_of(message)
      expect tab.bounding_boxes(controls).all(it => foot_of(it) <= F64(down) and it.height < room)

      // The keyboard brings one clear by itself. At 320 pixels, it may stick out at the side.
      for target in [
        css(".buttons .go"),
        css(".tool-row:last-child > :last-child"),
        css(".for-drive input"),
      ] {
        tab.focus(target)
        expect_in_view(tab, pinned, (across, down))
        it = tab.bounding_box(target)
        expect it.y >= foot_of(tab.bounding_box(css(".coach p"))) and foot_of(it) <= F64(down)
        if across > 320 { expect_in_view(tab, [":focus"], (across, down)) }
      }
    }
  }
}

test "a phone on its side shows the picture, the weights and their limits without scrolling" {
  set_time_limit(120s)
  tab = open_game(has_touch: each(true, false))
  for (unit, strip) in [
    ("kg", "1,800 kg of 9,000; 2,908 kg of 8,000; 3,492 kg of 4,500"),
    ("lb", "3,968 lb of 19,842; 6,411 lb of 17,637; 7,699 lb of 9,921"),
  ] {
    tab.click(unit)
    for window in [(640, 360), (667, 375), (736, 414), (780, 360), (932, 430)] {
      tab.resize(window.0, window.1)
      scroll_down(tab, -2000.0)
      expect tab.texts(css(".strip .reading")).join("; ") == strip
      expect_in_view(tab, ["main > header", "#scene", ".strip"], window)
    }
  }
}

test "on any phone on its side, the widest weights fit, and the picture and buttons keep their size" {
  set_time_limit(120s)
  (has_touch, number) = (each(true, false), each(5, 60))
  tab = open_game(has_touch: has_touch)
  choose_from_board(tab, number)
  drive_to(tab, 300)
  tab.click("lb")
  buttons = css("main > header button")
  tab.resize(400, 800)
  upright = tab.bounding_boxes(buttons)
  for across in [640, 699, 700, 799, 800, 932] {
    for down in [360, 395, 430] {
      tab.resize(across, down)
      scroll_down(tab, -2000.0)
      expect_in_view(tab, ["main > header", "#scene", ".strip"], (across, down))
      expect tab.bounding_box(css("#scene")).height >= 260.0 - slack
      expect not tab.overflows_horizontally(css("html, main > header, .strip, .strip .gauge"))
      boxes = tab.bounding_boxes(buttons)
      for i, it in boxes {
        expect it.width >= upright[i].width - slack and it.height >= upright[i].height - slack
        expect not boxes[..i].any(earlier => earlier.overlaps(it))
      }
    }
  }
}
