import test_tabs
import ./support/playing { open_game }

with test_tabs

test "random clicks and keys never break the page" {
  set_time_limit(3m)
  open_game().run_random_steps(25)
}
