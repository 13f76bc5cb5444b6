import test_tabs { BrowserTab, css, open_blank_tab, wait }
import ./player {
  advice, begin_drag, begin_finger_drag, drag, drive_to, load_for_farm, point_in_yard, transform_of,
}

with test_tabs

const drawn_bucket = "#scene .towed .tool"

// In this window the picture's top left corner is at (-7200, 6400).
fn open_yard() -> BrowserTab {
  tab = open_blank_tab()
  tab.add_touch_screen()
  tab.resize(1000, 1000)
  tab.visit("/")
  tab.set_frame_rate(10)
  expect transform_of(tab, ".world") == "translate(7200 6400) scale(1 -1)"
  tab
}

test "dragging the tracks drives the digger to where it's let go" {
  tab = open_yard()
  drag(tab, [(-4000, 300), (2600, 2000)])
  wait(4s)
  expect transform_of(tab, ".digger") == "translate(2000 900) rotate(0.000)"
}

test "dragging the stick swings it about its pin, and no further than its limit" {
  tab = open_yard()
  drag(tab, [(-300, 3040), (2000, 5600)])
  wait(2s)
  expect tab.attribute("Stick", "aria-valuetext") == "-50 degrees"
  expect advice(tab) == "That's as far as the stick goes."
}

test "a dragged tool lands where its ghost was, and can be dragged back to the yard" {
  tab = open_yard()
  begin_drag(tab, [(3000, -1500), (5000, 2500)])
  expect transform_of(tab, ".ghost-tool .tool") == "translate(4700 900) rotate(0.000)"
  expect tab.is_visible("0 of 1 aboard")
  tab.pointer_up()
  expect transform_of(tab, drawn_bucket) == "translate(4700 900) rotate(0.000)"
  expect tab.count(css(".carried")) == 0

  drag(tab, [(5000, 1200), (5000, -1200)])
  expect tab.is_visible("0 of 1 aboard")
}

test "a tool that's dropped far from the trailer stays where it was" {
  tab = open_yard()
  drag(tab, [(3000, -1500), (-5000, 4000)])
  expect advice(tab) == "There's no room for the small bucket there."
  expect transform_of(tab, drawn_bucket) == "translate(2700 -1750) rotate(0.000)"
}

test "a tap loads a tool, and another stands it up" {
  tab = open_yard()
  drag(tab, [(3000, -1500), (3040, -1500)])
  expect transform_of(tab, drawn_bucket) == "translate(8450 1500) rotate(0.000)"
  drag(tab, [(8700, 1800), (8700, 1800)])
  expect tab.is_visible("Lay the small bucket down")
}

test "a touch that the browser cancels drops nothing" {
  tab = open_yard()
  begin_finger_drag(tab, 1, [(3000, -1500), (5000, 2500)])
  expect tab.count(css(".carried")) == 1
  tab.cancel_touch()
  expect tab.count(css(".carried")) == 0 and tab.is_visible("0 of 1 aboard")
}

test "a second finger doesn't disturb the first" {
  tab = open_yard()
  begin_finger_drag(tab, 1, [(3000, -1500), (5000, 2500)])
  begin_finger_drag(tab, 2, [(-4000, 300), (2000, 300)])
  tab.finger_up(finger: 2)
  wait(1s)
  tab.finger_up(finger: 1)
  expect tab.value("Drive") == "-460"
  expect transform_of(tab, drawn_bucket) == "translate(4700 900) rotate(0.000)"
}

test "setting off in the middle of a drag leaves the tool where it was" {
  tab = open_yard()
  load_for_farm(tab)
  begin_drag(tab, [(8700, 1800), (8700, -1200)])
  tab.press_in("Go!", "enter")
  tab.pointer_up()
  expect tab.is_visible("1 of 1 aboard") and tab.count(css(".carried")) == 0
}

test "changing jobs in the middle of a drag doesn't bring the tool along" {
  tab = open_yard()
  begin_drag(tab, [(3000, -1500), (5000, 2500)])
  expect tab.count(css(".carried")) == 1
  tab.press_in(css("[aria-selected=true]"), "right")
  expect tab.count(css(".carried")) == 0
  tab.pointer_up()
  expect tab.is_visible("0 of 2 aboard")
}

test "starting over in the middle of a drag leaves the digger parked" {
  tab = open_yard()
  drive_to(tab, 300)
  begin_drag(tab, [(3000, 1200), (3100, 1200)])
  tab.press_in("Start over", "enter")
  tab.press_in("Yes, unload it", "enter")
  point_in_yard(tab, 3110, 1200)
  tab.pointer_up()
  wait(5s)
  expect tab.value("Drive") == "-460"
}

fn arrangement(tab: BrowserTab) -> List<Text> {
  [".digger", ".boom", drawn_bucket].map(selector => transform_of(tab, selector))
}

test "once a button has rearranged the load, a drag from before it moves nothing more" {
  set_time_limit(120s)

  // These are on the tracks, the boom and the tool.
  (x, y) = each((3000, 1200), (5300, 3900), (8700, 1800))
  buttons: List<Text> = each(
    ["Start over", "Yes, unload it"],
    ["Turn round"],
    ["Unload the small bucket"],
    ["Stand the small bucket up"],
  )

  tab = open_yard()
  drive_to(tab, 300)
  tab.click("Load the small bucket")
  begin_drag(tab, [(x, y), (x - 300, y + 300)])
  wait(1s)
  for button in buttons { tab.press_in(button, "enter") }
  before = arrangement(tab)
  point_in_yard(tab, x - 600, y + 600)
  tab.pointer_up()
  wait(1s)
  expect arrangement(tab) == before
}

test "nothing can be picked up once the truck has set off" {
  tab = open_yard()
  load_for_farm(tab)
  tab.click("Go!")
  begin_drag(tab, [(8700, 1800), (8700, -1200)])
  expect tab.count(css(".carried")) == 0 and tab.count(css("#scene.holding")) == 0
  tab.pointer_up()
  expect tab.is_visible("1 of 1 aboard")
}
