import test_tabs { css, open_tab }

with test_tabs

test "the digger starts on the ground, at the foot of the ramp" {
  tab = open_tab("/")
  expect tab.attribute(css(".digger"), "transform") == "translate(-4600 0) rotate(0.000)"
  expect tab.count(css(".ramp:not(.stowed)")) == 1
}
