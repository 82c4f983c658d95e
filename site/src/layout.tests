// How each screen fits its window, from a small phone to a desktop.
import test_tabs { BoundingBox, BrowserTab, css, open_tab, wait }
import ./player { escape, open_locks, open_window, pen, stroke, waypoints }
import ./rules/samples { bump, plan_of_night, smithy_code }

with test_tabs

fn holds(outer: BoundingBox, inner: BoundingBox) -> Bool {
  outer.x <= inner.x + 0.5
    and outer.y <= inner.y + 0.5
    and inner.x + inner.width <= outer.x + outer.width + 0.5
    and inner.y + inner.height <= outer.y + outer.height + 0.5
}

// Every part of the climb is in the window and clear of the others. The ending's card may cover
// the foot of the castle, and nothing else.
fn expect_whole_climb(tab: BrowserTab, width: Int, height: Int, has_locks: Bool = false) {
  window = BoundingBox { x: 0.0, y: 0.0, width: F64(width), height: F64(height) }
  fixed = ".masthead, .heading h2, .chart, .gauge, .tugs, .locks, .caption, .tools button"
  parts = tab.bounding_boxes(css("{fixed}, .scene"))
  sentence = tab.bounding_box(css(".heading p"))
  expect parts.size == 11 + Int(has_locks)
  expect parts.filter(part => not holds(window, part)) == []
  expect parts.filter(part => parts.count(other => other.overlaps(part)) > 1) == []
  expect parts.filter(part => part.overlaps(sentence)) == []
  expect not tab.overflows_horizontally(css("html, .masthead, .gauge, .tugs, .locks, .caption"))
  expect tab.bounding_box(css(".scene")).width >= 120.0
  if tab.count(css(".ending")) == 0 { return }

  card = tab.bounding_box(css(".ending"))
  contents = tab.bounding_boxes(css(".ending :is(.stars, li, button, a)"))
  expect holds(window, card) and contents.size == 6 and contents.all(part => holds(card, part))
  expect tab.bounding_boxes(css(fixed)).filter(part => part.overlaps(card)) == []
}

test "a phone shows the whole climb, and the chart stays put through three tugs and the escape" {
  set_time_limit(120s)
  (width, height, least) = each((844, 390, 240), (667, 375, 240), (375, 667, 240), (390, 800, 300))
  is_linked = each(false, true)
  plan = plan_of_night(if is_linked { 4 } else { 8 })
  address = if is_linked { "/?roof=5_14x52.28x6_14x39.25x19&light=dark" } else { "/?night=8" }
  tab = open_window(address, width, height, hand: :finger)
  chart = tab.bounding_box(css(".chart"))
  expect_whole_climb(tab, width, height)
  expect chart.width == chart.height and chart.width * 480.0 / 576.0 >= F64(least)

  route = waypoints(plan)
  quarter = route.size / 4
  for tugs in 1..=3 {
    part = route[(tugs - 1) * quarter..tugs * quarter]
    stroke(tab, [pen(tab)] + part + [(480, 0), part[quarter - 1]])
    wait(1s)
    expect tab.count(css(".tug")) == tugs and tab.bounding_box(css(".chart")) == chart
  }

  expect_whole_climb(tab, width, height)
  escape(tab, [pen(tab)] + route[3 * quarter..])
  expect tab.has_text(css(".ending"), "The guard woke.")
    and tab.bounding_box(css(".chart")) == chart
  expect_whole_climb(tab, width, height)

  if is_linked {
    tab.click("Copy its link")
    expect (tab.copied() else "").ends_with(address)
  }
}

test "any phone shows the whole climb, either way up, whatever the caption says" {
  set_time_limit(120s)
  (short, long) = each((320, 568), (360, 640), (375, 812), (412, 915), (440, 956))
  (width, height) = each((short, long), (long, short))
  tab = open_window("/?roof=5__", width, height, hand: :finger)
  chart = tab.bounding_box(css(".chart"))

  // The advice at the start is the longest caption, and then come a taut rope and the ending.
  expect_whole_climb(tab, width, height)
  for target in [(0, 300), (480, 480)] {
    stroke(tab, [target])
    wait(1s)
    expect tab.bounding_box(css(".chart")) == chart
    expect_whole_climb(tab, width, height)
  }

  expect tab.count(css(".ending")) == 1
}

test "a phone shows the whole of night 16, and the chart stays put as its locks open" {
  set_time_limit(120s)
  (width, height, least) = each((844, 390, 240), (667, 375, 240), (375, 667, 240), (390, 800, 300))
  plan = plan_of_night(16)
  tab = open_window("/?night=16", width, height, hand: :finger)
  chart = tab.bounding_box(css(".chart"))
  expect_whole_climb(tab, width, height, has_locks: true)
  expect chart.width == chart.height and chart.width * 480.0 / 576.0 >= F64(least)

  var route = waypoints(plan)
  for i, lock in plan.locks {
    end = route.find_where(it => (it.0 - lock.across).abs() <= 8 and (it.1 - lock.up).abs() <= 8)
      else panic("the route misses a lock")
    stroke(tab, [pen(tab)] + route[..=end] + [(lock.across, lock.up)])
    route.remove_range(0, end)
    wait(1s)
    expect open_locks(tab).0 == "{i + 1} of 3 locks open"
    expect tab.bounding_box(css(".chart")) == chart
    expect_whole_climb(tab, width, height, has_locks: true)
  }

  escape(tab, [pen(tab)] + route)
  expect tab.is_visible("Another roof") and tab.bounding_box(css(".chart")) == chart
  expect_whole_climb(tab, width, height, has_locks: true)
}

test "the workshop fits a narrow phone, with − and + whole and large enough for a finger" {
  (width, height) = each((320, 568), (344, 882))
  tab = open_window("/?build={smithy_code}&locks=166x414", width, height, hand: :finger)
  expect not tab.overflows_horizontally(css("html"))
  buttons = tab.bounding_boxes(css(".stepper button"))
  expect buttons.size == 4
  for button in buttons {
    expect button.x >= 0.0 and button.x + button.width <= F64(width)
    expect button.width >= 44.0 and button.height >= 44.0
    expect buttons.count(other => other.overlaps(button)) == 1
  }

  tab.tap("Add a bump for Bruno")
  expect tab.count(css(".handle.east")) == 4
}

test "from 320 px up, no screen scrolls sideways, and no control is squeezed or covers another" {
  set_time_limit(120s)
  address = each("/?build=5_20x30_20x30&locks=9x9", "/?night=16", "/?roof=5__", "/?roof=torn")
  tab = open_window(address, 320, 568, hand: :finger)
  var faults = List<Text>()
  for height in [320, 900] {
    for width in [320, 330, 344, 360, 375, 400, 440, 500, 568, 600, 667, 761] {
      tab.resize(width, height)
      controls = tab.bounding_boxes(css(":is(button, .button, input, select):not(.link)"))
      icons = tab.bounding_boxes(css("button.icon"))
      if tab.overflows_horizontally(css("html, .masthead, .caption"))
          or controls.any(control => controls.count(other => other.overlaps(control)) > 1)
          or icons.any(icon => icon.width < icon.height - 0.5) {
        faults.push("{width}x{height}")
      }
    }
  }

  expect faults == []
}

test "on a phone, the castle and the chart are in view together, and the chart stays put" {
  tab = open_tab("/")
  tab.resize(360, 740)
  chart = tab.bounding_box(css(".chart"))
  expect chart.y + chart.height <= 740.0 and not tab.overflows_horizontally(css("html"))
  tab.press("right")
  wait(200ms)
  expect tab.bounding_box(css(".chart")) == chart
  tab.click("Build")
  expect not tab.overflows_horizontally(css("html"))
}

test "on a phone that's on its side, the gauge's words don't run into the guard's" {
  tab = open_tab("/")
  tab.resize(667, 375)
  tab.key_down("up")
  wait(500ms)
  expect tab.has_text(css(".gauge"), "Bruno is") and not tab.overflows_horizontally(css(".gauge"))
}

test "at any size, the readings fit, and new words don't move the chart" {
  set_time_limit(120s)
  tab = open_tab(each("/", "/?roof=9__&locks=9x9.200x200.300x300"))
  tab.set_frame_rate(10)
  for (width, height) in [
    (320, 568), (360, 740), (430, 932), (568, 320), (667, 375), (768, 1024), (932, 430),
    (1280, 720),
  ] {
    tab.resize(width, height)
    tab.click("Start over")
    chart = tab.bounding_box(css(".chart"))
    tab.press("up")
    wait(500ms)
    expect tab.has_text(css(".gauge"), "Bruno is") and tab.bounding_box(css(".chart")) == chart
    expect (width, tab.overflows_horizontally(css(".gauge, .tugs, .locks, .figures")))
      == (width, false)
  }
}

test "the locks' buttons are in the window on a desktop, and a lock at the edge widens no phone" {
  tab = open_tab("/?build=5__&locks=480x480")
  for (width, height) in [(1280, 720), (1280, 800), (1366, 768), (1440, 900), (1920, 1080)] {
    tab.resize(width, height)
    button = tab.bounding_box("Remove a lock")
    expect (width, button.y + button.height <= F64(height)) == (width, true)
  }

  tab.resize(320, 568)
  expect not tab.overflows_horizontally(css("html"))
}

test "on a desktop, a climb and the workshop have the castle and the chart in the same places" {
  tab = open_window(each("/?night=16", "/?build=5__"), 1280, 800)
  (castle, chart) = (tab.bounding_box(css(".scene")), tab.bounding_box(css(".chart")))
  expect (castle.x.round(), castle.width.round()) == (16.0, 654.0)
  expect (chart.x.round(), chart.width.round()) == (690.0, 574.0)
}
