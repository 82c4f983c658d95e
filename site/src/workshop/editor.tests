import test_tabs { css, open_tab }

with test_tabs

test "a corner that's near the next one can still be dragged" {
  tab = open_tab("/?build=5_20x30.23x32_")
  tab.point_at(css(".editor"), -300.0, -300.0)
  tab.pointer_down()
  tab.point_at(css(".editor"), -400.0, -500.0)
  tab.pointer_up()
  expect tab.address() == "/?build=5_10x50.23x32_&light=moon"
}
