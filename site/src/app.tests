import test_tabs { css, open_tab, wait }
import ./player { clicks, open_window }

with test_tabs

test "random use breaks nothing" {
  set_time_limit(120s)
  tab = open_tab(each("/?night=5", "/?build=5_20x30_", "/?night=14", "/?build=5__&locks=9x9"))
  tab.set_frame_rate(10)
  tab.run_random_steps(30)
}

test "the README's example runs as shown" {
  set_time_limit(120s)
  tab = open_window("/?roof=5__&locks=200x230", 1280, 800)
  clicks(tab, [(480, 480)])
  wait(1s)
  expect tab.is_visible("The balloon is still chained.") and tab.is_visible("0 of 1 locks open")
  clicks(tab, [(200, 230)])
  expect tab.is_visible("1 of 1 locks open")
  clicks(tab, [(480, 480)])
  wait(1s)
  expect tab.texts(css(".ending h3")) == ["Over the wall! ★★★"]
}
