import test_tabs { css, open_tab }
import ../player { attribute, clicks, escape, line, open_locks, pen, position }
import ../shapes { Vector }

with test_tabs

test "in every light, each padlock is on its point, and lights nothing whether shut or open" {
  light = each("moon", "lantern", "dark")
  tab = open_tab("/?roof=5__&locks=400x425.105x100.175x200&light={light}")
  expect tab.texts(css(".padlock")) == ["1", "2", "3"]
    and open_locks(tab) == ("0 of 3 locks open", "")
  expect List.filled_by(3, i => position(tab, ".lock:nth-child({i + 1} of .lock)"))
    == [Vector(400.0, 55.0), Vector(105.0, 380.0), Vector(175.0, 280.0)]

  // Both follow the line, and don't wait for the climbers.
  clicks(tab, [(100, 100)])
  expect open_locks(tab) == ("1 of 3 locks open", "2") and tab.count(css("[mask] .padlock")) == 0
  expect tab.count(css(".safe")) == Int(light != "dark")
  expect tab.count(css("[mask] .safe")) == Int(light == "lantern")
  expect tab.count(css("mask *"))
    == tab.count(css(`mask > [points="0.0,480.0 0.0,480.0 100.0,380.0"]`))
  expect attribute(tab, ".open .shackle", "d")
    != attribute(tab, ".lock:nth-child(1 of .lock) .shackle", "d")
}

test "a roof without locks has no padlock, and no reading for them" {
  expect open_tab("/?roof=5__&locks=").count(css(".padlock, .locks")) == 0
}

test "one click on the balloon opens a lock that's 8 steps from the line, and not one that's 9" {
  tab = open_tab("/?roof=5__&locks=200x216")
  escape(tab, [(480, 480)])
  expect open_locks(tab) == ("1 of 1 locks open", "1") and tab.count(css(".ending")) == 1
  tab.visit("/?roof=5__&locks=200x217&light=dark")
  escape(tab, [(480, 480)])
  expect open_locks(tab) == ("0 of 1 locks open", "") and pen(tab) == (480, 480)
  expect tab.count(css(".safe, .ending")) == 0
}

test "a line that opens the last lock beside the balloon is finished from there" {
  tab = open_tab("/?roof=5__&locks=460x480")
  escape(tab, [(480, 480)])
  expect open_locks(tab) == ("0 of 1 locks open", "")
  escape(tab, [(450, 480)])
  expect line(tab) == "0.0,480.0 480.0,0.0 468.0,0.0 480.0,0.0"
  expect tab.texts(css(".ending h3")) == ["Over the wall! ★★★"]
}

test "the owl leads to lock 1 in a tie, and back to lock 2 from one step sooner" {
  tab = open_tab("/?roof=5__&locks=400x425.175x200")
  for (steps, lock) in [(300, Vector(400.0, 55.0)), (299, Vector(175.0, 280.0))] {
    tab.click("Start over")
    clicks(tab, [(steps, steps)])
    tab.click("Ask the owl")
    miss = position(tab, ".chart > :has(.owl)") - lock
    expect max(miss.x.abs(), miss.y.abs()) == 8.0
  }
}
