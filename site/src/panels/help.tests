import test_tabs { css }
import ../player { open_game }

with test_tabs

test "the instructions open and close" {
  tab = open_game()
  tab.click("How to play")
  expect tab.count(css("dialog li")) == 5
  tab.click("Let's play")
  expect tab.count(css("dialog li")) == 0
}
