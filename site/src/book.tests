import test_tabs { css, open_tab, role, wait }
import ./player { escape, pen }

with test_tabs

test "the arrows don't move the climbers behind the help, and work again once it's closed" {
  tab = open_tab("/")
  tab.click("How to play")
  tab.press("right")
  expect tab.count(role(:dialog)) == 1 and pen(tab) == (0, 0)
  tab.click("To the roof")
  tab.press("right")
  expect pen(tab) == (1, 0)
}

test "How to play explains locks" {
  tab = open_tab("/")
  tab.click("How to play")
  expect tab.has_text(role(:dialog), "Each lock is a pair of levers")
  expect tab.has_text(role(:dialog), "within 8 steps of it")
}

test "How to play says that a night can be left" {
  tab = open_tab("/")
  tab.click("How to play")
  expect tab.has_text(role(:dialog), "You can leave a night and take it up again later")
}

test "an arrow that's let go behind a dialog doesn't stay held" {
  tab = open_tab("/")
  tab.key_down("up")
  tab.click("Nights")
  tab.key_up("up")
  stopped = pen(tab)
  wait(1s)
  expect pen(tab) == stopped and stopped.1 < 60
}

test "sound is off at first, is remembered, and doesn't get in the way of a climb" {
  tab = open_tab("/?roof=5__")
  expect tab.attribute("Sound", "aria-pressed") == "false"
  tab.click("Sound")
  tab.reload()
  expect tab.attribute("Sound", "aria-pressed") == "true"
  escape(tab, [(300, 0), (480, 480)])
  expect tab.texts(css(".ending h3")) == ["Over the wall! ★★★"]
}

test "on a phone, the castle and the chart are in view together, and the chart stays put" {
  tab = open_tab("/")
  tab.resize(360, 740)
  chart = tab.bounding_box(css(".chart"))
  expect chart.y + chart.height <= 740.0 and not tab.overflows_horizontally(css("html"))
  tab.press("right")
  wait(200ms)
  expect tab.bounding_box(css(".chart")) == chart
  tab.click("Build")
  expect not tab.overflows_horizontally(css("html"))
}

test "random use breaks nothing" {
  set_time_limit(120s)
  tab = open_tab(each("/?night=5", "/?build=5_20x30_", "/?night=14", "/?build=5__&locks=9x9"))
  tab.set_frame_rate(10)
  tab.run_random_steps(30)
}

test "on a phone that's on its side, the gauge's words don't run into the guard's" {
  tab = open_tab("/")
  tab.resize(667, 375)
  tab.key_down("up")
  wait(500ms)
  expect tab.has_text(css(".gauge"), "Bruno is") and not tab.overflows_horizontally(css(".gauge"))
}

test "at any size, the readings fit, and new words don't move the chart" {
  set_time_limit(120s)
  tab = open_tab(each("/", "/?roof=9__&locks=9x9.200x200.300x300"))
  tab.set_frame_rate(10)
  for (width, height) in [
    (320, 568), (360, 740), (430, 932), (568, 320), (667, 375), (768, 1024), (932, 430),
    (1280, 720),
  ] {
    tab.resize(width, height)
    tab.click("Start over")
    chart = tab.bounding_box(css(".chart"))
    tab.press("up")
    wait(500ms)
    expect tab.has_text(css(".gauge"), "Bruno is") and tab.bounding_box(css(".chart")) == chart
    expect (width, tab.overflows_horizontally(css(".gauge, .tugs, .locks, .figures")))
      == (width, false)
  }
}
