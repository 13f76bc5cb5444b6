// How the page is laid out on phones and tablets. What the picture takes in is in camera.tests.
import test_tabs { BoundingBox, BrowserTab, css, wait }
import ./player {
  advice, choose_from_board, choose_job, copy_answer, drive_to, is_in_window, numbers_in, open_game,
  readings, resume_in, weights,
}
import ./rules/job { Job, all_jobs }
import ./rules/pose { Pose }

with test_tabs

// The browser lays things out in 64ths of a pixel.
const slack = 0.1

fn foot_of(it: BoundingBox) -> F64 { it.y + it.height }

// These are all whole in the window, each below the one before, so none covers another.
fn expect_in_view(tab: BrowserTab, selectors: [Str], window: (Int, Int)) {
  var above = 0.0
  for selector in selectors {
    it = tab.bounding_box(css(selector))
    is_whole = 0.0 <= it.x and it.x + it.width <= F64(window.0) and foot_of(it) <= F64(window.1)
    expect (window, selector, is_whole, it.y >= above - slack) == (window, selector, true, true)
    above = foot_of(it)
  }
}

const pinned: List<Str> = ["#scene", ".strip", ".coach p"]

fn scroll_down(tab: BrowserTab, pixels: F64) {
  tab.scroll_by(css(".stage"), 0.0, pixels)
  wait(1s)
}

test "the page fits a phone, a tablet and a laptop" {
  (width, height) = each((360, 740), (768, 1024), (1120, 700), (1280, 720))
  tab = open_game()
  choose_job(tab, "Dino dig")
  tab.resize(width, height)
  expect not tab.overflows_horizontally(css("html"))
  expect not tab.overflows_horizontally(css("[aria-label='Spare tools']"))
}

test "the picture, the weights and the board all change from narrow to wide at 700 pixels" {
  (across, is_narrow, millimeters, from, to) =
    each((699, true, 14_200.0, 1, 4), (700, false, 20_000.0, 4, 10))
  tab = open_game()
  tab.resize(across, 800)
  expect numbers_in(tab, "#scene", "viewBox")[2] == millimeters
  expect tab.texts(css(".strip .reading")).size == if is_narrow { 3 } else { 0 }
  if is_narrow {
    gap = tab.bounding_box(css(".strip")).y - foot_of(tab.bounding_box(css("#scene")))
    expect gap.abs() <= slack
  }

  tab.click("More jobs")
  tab.press_in(css("#job-{from}"), "down")
  expect tab.is_focused(css("#job-{to}"))
  (above, below) = (tab.bounding_box(css("#job-{from}")), tab.bounding_box(css("#job-{to}")))
  expect below.x == above.x and below.y - foot_of(above) < above.height
}

test "the job's tag, the buttons and what stays in view change at 700 pixels too" {
  (across, is_narrow) = each((699, true), (700, false))
  tab = open_game()
  tab.resize(across, 800)
  (tag, scene) = (tab.bounding_box(css(".job-tag")), tab.bounding_box(css("#scene")))
  expect (foot_of(tag) <= scene.y + slack) == is_narrow
  expect (tab.bounding_box("Hint").width > 200.0) == is_narrow
  scroll_down(tab, 2000.0)
  (stage, message) = (tab.bounding_box(css(".stage")), tab.bounding_box(css(".coach p")))
  expect (stage.y == 0.0) == is_narrow
  expect ((message.y - foot_of(stage)).abs() <= slack) == is_narrow
}

fn press(tab: BrowserTab, button: Str, has_touch: Bool) {
  if has_touch { tab.tap(button) } else { tab.click(button) }
}

test "on a phone or a small tablet, the reason for a refusal isn't behind the picture" {
  set_time_limit(120s)
  (window, has_touch) = each(
    ((360, 640), false),
    ((390, 800), false),
    ((430, 740), false),
    ((480, 800), true),
    ((540, 720), true),
    ((600, 960), true),
  )

  tab = open_game(has_touch: has_touch)
  tab.resize(window.0, window.1)
  choose_from_board(tab, 6)
  drive_to(tab, 300)
  press(tab, "Load the drill", has_touch)

  // The second refusal comes when the page is already scrolled down to the tools.
  for _ in 0..2 {
    press(tab, "Slide the drill right", has_touch)
    expect advice(tab) == "There's no room for the drill there."
    expect_in_view(tab, pinned, window)
    scroll_down(tab, 2000.0)
    expect_in_view(tab, pinned, window)
  }

  expect tab.bounding_box(css("h1")).y < 0.0 and tab.bounding_box(css(".stage")).y == 0.0
}

test "in any narrow window, the picture and message stay in view, and each control can clear them" {
  set_time_limit(120s)
  tab = open_game(has_touch: each(false, true))
  wordiest = all_jobs.max_by(job => job.hint().size) else panic("there are jobs")
  choose_from_board(tab, wordiest.number())
  tab.click("Hint")
  controls = css(".buttons button, .panels button, .panels input")
  for across in [320, 400, 479, 480, 590, 699] {
    for down in [600, 700, 1000] {
      tab.resize(across, down)
      scroll_down(tab, -2000.0)
      expect_in_view(tab, pinned, (across, down))
      at_top = foot_of(tab.bounding_box(css(".coach p")))
      expect tab.bounding_boxes(controls).all(it => it.y >= at_top)

      // Each control starts below the message and ends above the window's foot, and fits between.
      scroll_down(tab, 2000.0)
      expect_in_view(tab, pinned, (across, down))
      (stage, message) = (tab.bounding_box(css(".stage")), tab.bounding_box(css(".coach p")))
      expect message.y - foot_of(stage) < 10.0
      room = F64(down) - foot_of(message)
      expect tab.bounding_boxes(controls).all(it => foot_of(it) <= F64(down) and it.height < room)

      // The keyboard brings one clear by itself. At 320 pixels, it may stick out at the side.
      for target in [
        css(".buttons .go"),
        css(".tool-row:last-child > :last-child"),
        css(".for-drive input"),
      ] {
        tab.focus(target)
        expect_in_view(tab, pinned, (across, down))
        it = tab.bounding_box(target)
        expect it.y >= foot_of(tab.bounding_box(css(".coach p"))) and foot_of(it) <= F64(down)
        if across > 320 { expect_in_view(tab, [":focus"], (across, down)) }
      }
    }
  }
}

// Each reading is whole, in the window and under its own name, and the page doesn't scroll
// sideways.
fn expect_strip_fits(tab: BrowserTab, across: Int, down: Int) {
  tab.resize(across, down)
  expect not tab.overflows_horizontally(css("html, .strip .gauge, .strip .reading"))
  expect not tab.overflows_horizontally(css("[aria-label=Scales]"))
  boxes = tab.bounding_boxes(css(".strip .gauge"))
  expect boxes.size == 3 and boxes.all(it => it.y + it.height <= F64(down))
  expect 0.0 <= boxes[0].x and boxes[2].x + boxes[2].width <= F64(across)
  figures = tab.bounding_boxes(css(".strip .reading"))
  expect [0, 1].all(i => figures[i].x + figures[i].width + 6.0 <= boxes[i + 1].x)
}

test "any phone shows the picture, the three weights and their limits together, in either unit" {
  set_time_limit(120s)

  // The pounds are 15,379.43, 12,156.27 and 8,179.14, and their total is 35,714.84. Two axles have
  // five figures in both their weight and their limit.
  (place, unit, height, trailer, drive, front) = each(
    (
      "Dino dig",
      "kg",
      "5.22 m of 3.20 m",
      "6,976 kg of 9,500",
      "5,514 kg of 5,800",
      "3,710 kg of 4,500",
    ),
    (
      "Farm",
      "lb",
      "5.22 m of 4.20 m",
      "15,380 lb of 19,842",
      "12,156 lb of 17,637",
      "8,179 lb of 9,921",
    ),
  )

  axles: List<Text> = [trailer, drive, front]
  tab = open_game()
  choose_job(tab, place)
  drive_to(tab, 300)
  tab.click(unit)
  expect readings(tab)[1..] == axles
  targets = [css("#scene")] + axles.map(text => css(".reading", text: text))
  for (across, down) in [
    (844, 390), (667, 375), (640, 375), (320, 568), (360, 640), (390, 800), (430, 930),
  ] {
    expect_strip_fits(tab, across, down)
    expect readings(tab) == [trailer, drive, front, height]
    expect targets.all(target => is_in_window(tab, target, across, down))
  }
}

test "on the narrowest phone, a weight of five figures is marked and still fits" {
  tab = open_game()
  resume_in(tab, Pose { drive: 150, boom: 40, stick: -200, bucket: 40, facing: :backward })
  tab.resize(320, 568)
  expect weights(tab, ".strip strong")[0] > 9999
  expect tab.texts(css(".strip .over .name")) == ["Trailer axle"]
  expect not tab.overflows_horizontally(css(".strip .gauge"))
}

test "on a phone, the heaviest answer's pounds fit under the picture" {
  set_time_limit(120s)
  tab = open_game()
  choose_from_board(tab, 60)
  copy_answer(tab, Job.later(60).answer())
  tab.click("lb")
  expect_strip_fits(tab, 390, 800)
  expect tab.texts(css(".strip .reading"))
    == ["25,746 lb of 26,015", "5,335 lb of 5,512", "7,610 lb of 9,921"]
}

test "a phone on its side shows the picture, the weights and their limits without scrolling" {
  set_time_limit(120s)
  tab = open_game(has_touch: each(true, false))
  for (unit, strip) in [
    ("kg", "1,800 kg of 9,000; 2,908 kg of 8,000; 3,492 kg of 4,500"),
    ("lb", "3,968 lb of 19,842; 6,411 lb of 17,637; 7,699 lb of 9,921"),
  ] {
    tab.click(unit)
    for window in [(640, 360), (667, 375), (736, 414), (780, 360), (932, 430)] {
      tab.resize(window.0, window.1)
      scroll_down(tab, -2000.0)
      expect tab.texts(css(".strip .reading")).join("; ") == strip
      expect_in_view(tab, ["main > header", "#scene", ".strip"], window)
    }
  }
}

test "on any phone on its side, the widest weights fit, and the picture and buttons keep their size" {
  set_time_limit(120s)
  (has_touch, number) = (each(true, false), each(5, 60))
  tab = open_game(has_touch: has_touch)
  choose_from_board(tab, number)
  drive_to(tab, 300)
  tab.click("lb")
  buttons = css("main > header button")
  tab.resize(400, 800)
  upright = tab.bounding_boxes(buttons)
  for across in [640, 699, 700, 799, 800, 932] {
    for down in [360, 395, 430] {
      tab.resize(across, down)
      scroll_down(tab, -2000.0)
      expect_in_view(tab, ["main > header", "#scene", ".strip"], (across, down))
      expect tab.bounding_box(css("#scene")).height >= 260.0 - slack
      expect not tab.overflows_horizontally(css("html, main > header, .strip, .strip .gauge"))
      boxes = tab.bounding_boxes(buttons)
      for i, it in boxes {
        expect it.width >= upright[i].width - slack and it.height >= upright[i].height - slack
        expect not boxes[..i].any(earlier => earlier.overlaps(it))
      }
    }
  }
}
