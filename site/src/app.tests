import test_tabs { open_tab }

with test_tabs

test "random use breaks nothing" {
  set_time_limit(120s)
  tab = open_tab(each("/?night=5", "/?build=5_20x30_", "/?night=14", "/?build=5__&locks=9x9"))
  tab.set_frame_rate(10)
  tab.run_random_steps(30)
}
