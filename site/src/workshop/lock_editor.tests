import test_tabs { BrowserTab, css, open_tab, wait }
import ../player { clicks, hold, line, move_to, open_window, position, stroke }
import ../reading
import ../shapes { Vector }

with test_tabs

fn locks_in_address(tab: BrowserTab) -> Text {
  (tab.address().cut_text("&locks=").1 else "").cut('&').0
}

test "a lock is added, dragged and stepped out of reach, and Back undoes each edit in turn" {
  set_time_limit(120s)
  tab = open_tab("/?build=5__")
  expect tab.is_disabled("Remove a lock") and tab.count(css(".lever, .chain")) == 0
  tab.click("Add a lock")
  stroke(tab, [(240, 240), (220, 250), (200, 256)])
  expect locks_in_address(tab) == "200x256" and tab.is_visible("Checked: there’s a way over.")
  expect position(tab, ".lever.east") == Vector(233.3, -320.0) and tab.count(css(".chain")) == 1
  tab.press("up")
  expect tab.is_visible("Lock 1 is out of reach.") and tab.is_disabled("Climb it")
  expect position(tab, ".lever.east").y < -321.0
    and position(tab, ".lever.west") == Vector(-291.7, -250.0)
  tab.type("Slack", "6")
  tab.click("Climb it")
  expect tab.address() == "/?roof=6__&locks=200x257&light=moon"
  expect position(tab, ".lock") == Vector(200.0, 223.0)

  for draft in [
    "6__&locks=200x257", "5__&locks=200x257", "5__&locks=200x256", "5__&locks=240x240",
  ] {
    tab.back()
    expect tab.address() == "/?build={draft}&light=moon"
  }

  tab.back()
  expect tab.address() == "/?build=5__" and tab.count(css(".lock")) == 0
}

test "there are at most three locks, Remove takes the highest, and a surprise clears them" {
  tab = open_tab("/?build=5__&locks=400x425")
  for _ in 0..2 { tab.click("Add a lock") }
  expect tab.texts(css(".lock")) == ["1", "2", "3"] and tab.is_disabled("Add a lock")
  tab.click("Remove a lock")
  expect locks_in_address(tab) == "400x425.240x240" and tab.is_enabled("Add a lock")
  tab.click("Surprise me")
  expect not tab.address().contains("locks")
  tab.back()
  expect locks_in_address(tab) == "400x425.240x240"
}

test "other edits leave a lock at its point, and its levers on the roof" {
  tab = open_tab("/?build=5_20x30_&locks=100x120")
  lever = position(tab, ".lever.west")
  tab.press_in(css(".handle"), "up")
  expect position(tab, ".lever.west") != lever
  for button in ["Add a bump for Bruno", "Remove a bump for Pip"] { tab.click(button) }
  tab.type("Slack", "9")
  tab.type("Light", "Lantern")
  expect tab.address() == "/?build=9__16x42.34x18&locks=100x120&light=lantern"
}

test "each arrow moves the focused lock a step, as far as the square's edge, and a run is one edit" {
  tab = open_tab("/?build=5__&locks=9x9.479x470")
  for (key, moved) in [
    ("right", "480x470"), ("right", "480x470"), ("down", "480x469"), ("left", "479x469"),
    ("alt+up", "479x469"), ("up", "479x470"), ("up", "479x471"),
  ] {
    tab.press_in(css(".lock:last-child"), key)
    wait(1s)
    expect locks_in_address(tab) == "9x9.{moved}"
  }

  tab.back()
  expect locks_in_address(tab) == "9x9.479x470"
}

test "a press takes the nearer lock, a drag stays in the square, and the rest of the chart is inert" {
  tab = open_tab("/?build=5__&locks=200x200.210x200")
  stroke(tab, [(300, 300), (310, 310)])
  expect locks_in_address(tab) == "200x200.210x200"
  stroke(tab, [(203, 200), (-30, 100)])
  move_to(tab, (50, 50))
  expect locks_in_address(tab) == "0x100.210x200"
}

test "a lock follows its own finger, whatever another does" {
  tab = open_tab("/?build=5__&locks=200x200")
  chart = css(".chart")
  tab.finger_down(chart, 200.0, 280.0)
  tab.finger_down(chart, 400.0, 400.0, finger: 2)
  tab.finger_move(chart, 420.0, 420.0, finger: 2)
  tab.finger_up(finger: 2)
  expect locks_in_address(tab) == "200x200"
  tab.finger_move(chart, 100.0, 380.0)
  expect locks_in_address(tab) == "100x100"
}

test "removing the lock that's being dragged doesn't hand the drag to the next one" {
  tab = open_tab("/?build=5__&locks=100x100")
  hold(tab, (100, 100))
  for button in ["Remove a lock", "Add a lock"] { tab.press_in(button, "enter") }
  move_to(tab, (50, 50))
  expect locks_in_address(tab) == "240x240"
}

test "the route that's shown goes by every lock" {
  tab = open_tab("/?build=5__&locks=400x440.140x100")
  bends = reading.vectors(line(tab))
  for lock in [Vector(400.0, 40.0), Vector(140.0, 380.0)] {
    expect bends.any(bend => (bend.x - lock.x).abs() <= 8.0 and (bend.y - lock.y).abs() <= 8.0)
  }
}

test "a press near a lock doesn't move it, and a drag brings it to the pointer" {
  tab = open_window("/?build=5_20x30_&locks=100x100", 1280, 800)
  clicks(tab, [(120, 100)])
  expect tab.address() == "/?build=5_20x30_&locks=100x100"
  stroke(tab, [(120, 100), (121, 101)])
  expect locks_in_address(tab) == "121x101"
}

test "a second finger on another lock takes over the drag" {
  tab = open_tab("/?build=5__&locks=100x100.300x300")
  hold(tab, (100, 100), hand: :finger)
  tab.finger_down(css(".chart"), 300.0, 180.0, finger: 2)
  move_to(tab, (50, 50), hand: :finger)
  tab.finger_move(css(".chart"), 400.0, 80.0, finger: 2)
  wait(1s)
  expect locks_in_address(tab) == "100x100.400x400"
}
