// The page as a whole. Each rule has a file of tests under its own name.
import test_tabs
import ./player { start_game }

with test_tabs

test "clicking about at random breaks nothing" {
  set_time_limit(120s)
  start_game().run_random_steps(30)
}
