import test_tabs { css, open_tab, role, wait }
import ./player { pen }

with test_tabs

test "each tap of an arrow takes one step, which the keys can undo and redo" {
  tab = open_tab("/")
  for key in ["right", "right", "up", "up", "up", "left", "down", "alt+right"] { tab.press(key) }
  expect pen(tab) == (1, 2)
  tab.press("ctrl+z")
  expect pen(tab) == (1, 3)
  tab.press("ctrl+shift+z")
  expect pen(tab) == (1, 2)
}

test "a held arrow stops at the rope's limit, and tugs only if it stays held" {
  tab = open_tab("/")
  tab.key_down("right")
  wait(500ms)
  expect pen(tab) == (29, 0) and tab.count(css(".tug")) == 0
  wait(2s)
  expect pen(tab) == (29, 0) and tab.count(css(".tug")) == 1
}

test "a key tugs after half a second against an edge, however often it was pressed before" {
  tab = open_tab("/")
  for _ in 0..29 { tab.press("right") }
  for _ in 0..2 {
    tab.key_down("right")
    wait(470ms)
    tab.key_up("right")
  }

  expect pen(tab) == (29, 0) and tab.count(css(".tug")) == 0
  tab.key_down("right")
  wait(530ms)
  expect tab.count(css(".tug")) == 1
}

test "pushing at the chart's edge isn't a tug" {
  tab = open_tab("/")
  tab.key_down("left")
  wait(2s)
  expect tab.texts(css(".tugs p")) == ["Guard wakes in 3 tugs"]
}

test "two arrows move both climbers, until they're let go" {
  tab = open_tab("/")
  tab.key_down("right")
  tab.key_down("up")
  wait(400ms)
  tab.key_up("right")
  tab.key_up("up")
  stopped = pen(tab)
  wait(1s)
  expect 30 <= stopped.1 <= 40 and stopped.0 == stopped.1 + 1 and pen(tab) == stopped
}

test "arrows that overlap are one stroke, and a keyboard's repeats add no steps" {
  tab = open_tab("/")
  tab.key_down("up")
  for _ in 0..5 { tab.key_repeat("up") }
  tab.press("right")
  tab.key_up("up")
  expect pen(tab) == (1, 2)
  tab.press("ctrl+z")
  expect pen(tab) == (0, 0)
}

test "Command lets go of the arrows" {
  tab = open_tab("/")
  tab.key_down("up")
  tab.press("meta+k")
  stopped = pen(tab)
  wait(1s)
  expect pen(tab) == stopped and stopped.1 < 60
}

test "the arrows are let go each time that the window loses the focus" {
  tab = open_tab("/")
  for (key, stopped) in [("up", (0, 1)), ("right", (1, 1))] {
    tab.key_down(key)
    tab.hide()
    tab.show()
    wait(1s)
    expect pen(tab) == stopped
  }
}

test "the arrows don't move the climbers behind the help, and work again once it's closed" {
  tab = open_tab("/")
  tab.click("How to play")
  tab.press("right")
  expect tab.count(role(:dialog)) == 1 and pen(tab) == (0, 0)
  tab.click("To the roof")
  tab.press("right")
  expect pen(tab) == (1, 0)
}

test "an arrow that's let go behind a dialog doesn't stay held" {
  tab = open_tab("/")
  tab.key_down("up")
  tab.click("Nights")
  tab.key_up("up")
  stopped = pen(tab)
  wait(1s)
  expect pen(tab) == stopped and stopped.1 < 60
}
