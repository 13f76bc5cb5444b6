import test_tabs
import ./player { open_game }

with test_tabs

test "a child pressing things at random breaks nothing" {
  set_time_limit(120s)
  tab = open_game()
  tab.run_random_steps(150)
}
