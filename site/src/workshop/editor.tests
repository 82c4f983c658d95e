import test_tabs { css, open_tab, wait }
import ../player { castle_stroke, drag, open_window }

with test_tabs

test "a corner that's near the next one can still be dragged" {
  tab = open_tab("/?build=5_20x30.23x32_")
  castle_stroke(tab, [(20, 30), (10, 50)])
  expect tab.address() == "/?build=5_10x50.23x32_&light=moon"
}

test "a press takes hold of the nearest corner, on either side, if that's within 5 ft" {
  set_time_limit(120s)
  tab = open_tab("/?build=5_45x40.48x42.49x38_46x37.49x41")
  corners = [
    (-50.0, -400.0, "Pip’s corner, 45 ft in and 40 ft up"),
    (-20.0, -420.0, "Pip’s corner, 48 ft in and 42 ft up"),
    (-10.0, -380.0, "Pip’s corner, 49 ft in and 38 ft up"),
    (40.0, -370.0, "Bruno’s corner, 46 ft in and 37 ft up"),
    (10.0, -410.0, "Bruno’s corner, 49 ft in and 41 ft up"),
  ]

  for column in 0..10 {
    for row in 0..7 {
      (x, y) = (-110.0 + 23.0 * F64(column), -470.0 + 27.0 * F64(row))
      distances = corners.map(corner => (corner.0 - x).hypot(corner.1 - y))
      sorted = distances.sorted()

      // A press is rounded to a pixel, so one that's right on a border could go either way.
      if sorted[1] - sorted[0] < 4.0 or (sorted[0] - 50.0).abs() < 2.0 { continue }
      tab.focus("Slack")
      drag(tab, css(".editor"), [Vector(x, y)])
      for i, corner in corners {
        expect tab.is_focused(corner.2) == (distances[i] == sorted[0] and distances[i] < 50.0)
      }
    }
  }
}

test "a second finger doesn't end a drag" {
  tab = open_tab("/?build=5_20x30_")
  editor = css(".editor")
  tab.finger_down(editor, -300.0, -300.0)
  tab.finger_move(editor, -300.0, -400.0)
  tab.finger_down(editor, 0.0, 200.0, finger: 2)
  tab.finger_up(finger: 2)
  tab.finger_move(editor, -300.0, -500.0)
  tab.finger_up()
  expect tab.address() == "/?build=5_20x50_&light=moon"
}

test "a corner follows its own finger, whatever another does away from the corners" {
  (is_down_first, is_moved, is_lifted) = (each(false, true), each(false, true), each(false, true))
  tab = open_tab("/?build=5_20x30_")
  editor = css(".editor")
  if is_down_first { tab.finger_down(editor, 0.0, 200.0, finger: 2) }
  tab.finger_down(editor, -300.0, -300.0)
  if not is_down_first { tab.finger_down(editor, 0.0, 200.0, finger: 2) }
  if is_moved { tab.finger_move(editor, 200.0, 100.0, finger: 2) }
  if is_lifted { tab.finger_up(finger: 2) }
  expect tab.address() == "/?build=5_20x30_"
  tab.finger_move(editor, -300.0, -500.0)
  expect tab.address() == "/?build=5_20x50_&light=moon"
}

test "an arrow with Alt, Control or Command is left to the browser, and moves no corner" {
  tab = open_tab("/?build=5_20x30_")
  for modifier in ["alt", "ctrl", "meta"] {
    for arrow in ["left", "right", "up", "down"] {
      tab.press_in(css(".handle"), "{modifier}+{arrow}")
      expect tab.address() == "/?build=5_20x30_"
    }
  }
}

test "a press near a corner doesn't move it, and a drag brings it to the pointer" {
  tab = open_window("/?build=5_20x30_&locks=100x100", 1280, 800)
  castle_stroke(tab, [(23, 30)])
  expect tab.address() == "/?build=5_20x30_&locks=100x100"
  castle_stroke(tab, [(23, 30), (23, 31)])
  expect tab.address() == "/?build=5_23x31_&locks=100x100&light=moon"
}

test "a second finger on another corner takes over the drag" {
  tab = open_tab("/?build=5_20x30_20x30")
  editor = css(".editor")
  tab.finger_down(editor, -300.0, -300.0)
  tab.finger_down(editor, 300.0, -300.0, finger: 2)
  tab.finger_move(editor, -300.0, -500.0)
  tab.finger_move(editor, 300.0, -400.0, finger: 2)
  wait(1s)
  expect tab.address() == "/?build=5_20x30_20x40&light=moon"
}
