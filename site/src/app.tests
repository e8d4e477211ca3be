// A page test of the whole app. Those of each part of it are in the other .tests files here.
import test_tabs { open_tab }

with test_tabs

test "clicking about at random breaks nothing" {
  set_time_limit(120s)
  tab = open_tab("/")
  tab.set_frame_rate(4)
  tab.run_random_steps(150)
}
