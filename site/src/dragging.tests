import test_tabs { css, wait }
import ./player { castle_stroke, move_to, open_window, pen, stroke }

with test_tabs

test "the knot follows a pointer that has left the picture, and is let go there" {
  tab = open_window("/?roof=9__", 1280, 800)
  stroke(tab, [(0, 0), (-200, 20)])
  move_to(tab, (50, 50))
  expect pen(tab) == (0, 20)
}

test "a lock and a corner follow a pointer that has left the picture, and are let go there" {
  tab = open_window("/?build=5_20x30_&locks=100x100", 1280, 800)
  stroke(tab, [(100, 100), (-200, 20)])
  move_to(tab, (50, 50))
  castle_stroke(tab, [(20, 30), (150, 40)])
  tab.point_at(css(".editor"), -300.0, -300.0)
  wait(1s)
  expect tab.address() == "/?build=5_49x40_&locks=0x20&light=moon"
}
