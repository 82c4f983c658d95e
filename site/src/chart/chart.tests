// On the first night, Pip's slopes end at steps 170, 282 and 480, at heights of 40, 14 and 60 ft.
// Bruno's end at steps 165 and 480, at 16 and 60 ft. The rope has 7 ft of slack.
import test_tabs { BrowserTab, css, open_tab, wait }
import ../player {
  Hand, attribute, clicks, escape, is_untouched, line, move_to, pen, position, stroke,
}
import ../reading { covers, number, polygons }
import ../rules/samples { smithy_code }

with test_tabs

test "a drag draws the line, and moving without a press doesn't" {
  tab = open_tab("/")
  stroke(tab, [(0, 0), (20, 20), (20, 90)])
  move_to(tab, (40, 100))
  expect line(tab) == "0.0,480.0 20.0,460.0 20.0,390.0"
  expect pen(tab) == (20, 90)
}

test "a click draws a straight line, as far as the rope allows" {
  tab = open_tab("/")
  stroke(tab, [(300, 0)])

  // Pip gains 40/170 ft a step, so the 30th would be 7.1 ft up.
  expect pen(tab) == (29, 0)
}

test "a right click draws nothing" {
  tab = open_tab("/")
  move_to(tab, (300, 0))
  tab.right_click(css(".chart"))
  expect pen(tab) == (0, 0) and tab.count(css(".tug")) == 0
}

test "picking the pen up by its edge doesn't move it" {
  tab = open_tab("/")
  stroke(tab, [(6, 6)])
  expect pen(tab) == (0, 0) and tab.is_disabled("Undo")
  stroke(tab, [(6, 6), (26, 46)])
  expect pen(tab) == (20, 40)
}

test "the chart shows this roof's safe region, and each side on its own axis" {
  tab = open_tab("/")
  bands = polygons(attribute(tab, ".safe", "d"))
  expect bands.any(band => covers(band, Vector(170.0, 480.0 - 337.0)))
  expect not bands.any(band => covers(band, Vector(337.0, 480.0 - 170.0)))
  expect attribute(tab, ".grid", "d") == "M170,0V480M282,0V480M480,0V480M0,315H480M0,0H480"
  expect attribute(tab, ".profile.west", "points").contains("170.0,504.8 282.0,519.4")
  expect attribute(tab, ".profile.east", "points").contains("-38.2,315.0")

  // Pip is 9.4 ft up, and Bruno 11.6 ft.
  stroke(tab, [(40, 120)])
  wait(1s)
  expect position(tab, ".marker.west") == Vector(40.0, 521.9)
  expect position(tab, ".marker.east") == Vector(-40.7, 360.0)
}

test "a second finger is ignored, and an interrupted touch keeps its line" {
  tab = open_tab("/")
  chart = css(".chart")
  tab.finger_down(chart, 0.0, 480.0)
  tab.finger_move(chart, 20.0, 420.0)
  drawn = pen(tab)
  expect drawn.1 > 55
  tab.finger_down(chart, 200.0, 200.0, finger: 2)
  tab.finger_move(chart, 220.0, 100.0, finger: 2)
  tab.cancel_touch()
  expect pen(tab) == drawn
  stroke(tab, [(40, 120)])
  expect pen(tab).1 > 115
  tab.click("Undo")
  expect pen(tab) == drawn
}

test "a lantern shows the safe region only along the line, and the dark doesn't show it at all" {
  tab = open_tab("/?night=4")
  expect tab.count(css(".safe")) == 1 and tab.count(css("[mask] .safe")) == 0
  tab.visit("/?night=5")
  tab.press("right")
  expect tab.count(css(".safe")) == 1 and tab.count(css("[mask] .safe")) == 1
  expect attribute(tab, ".lamplight:first-child", "points") == "0.0,480.0 0.0,480.0 1.0,480.0"
  tab.visit("/?night=9")
  expect tab.count(css(".safe")) == 0
}

test "a lantern lights 50 steps either side of the line, and goes out where it's undone" {
  tab = open_tab("/?roof=5__&light=lantern")
  stroke(tab, [(100, 100)])
  stroke(tab, [(200, 180)])
  tab.click("Ask the owl")
  tab.click("Undo")

  // Each stroke of the mask lets the maze show for half its width from the line.
  widths = List.filled_by(tab.count(css("mask *")), i => {
    lamp = "mask > polyline:nth-child({i + 1})"
    expect attribute(tab, lamp, "points") == "0.0,480.0 0.0,480.0 100.0,380.0"
    number(attribute(tab, lamp, "stroke-width"))
  })

  expect widths.max() == 100.0 and attribute(tab, "mask", "id") == "lamplight"
  expect tab.count(css(".safe")) == 1 and tab.count(css(`[mask="url(#lamplight)"] .safe`)) == 1
}

test "each night has its own light, and neither a tug nor the owl lifts it" {
  set_time_limit(120s)
  tab = open_tab("/")
  for night in 1..=16 {
    tab.visit("/?night={night}")
    stroke(tab, [(480, 0)])
    tab.click("Ask the owl")
    expect tab.count(css(".tug")) == 1 and tab.count(css(".hint")) == 1
    expect tab.count(css(".safe")) == Int(night <= 8 or 13 <= night <= 15)
    expect tab.count(css("[mask] .safe")) == Int(5 <= night <= 8 or night == 15)
  }
}

test "an escape by lantern reveals the whole safe region, and Start over hides it again" {
  tab = open_tab("/?roof=5__&light=lantern")
  escape(tab, [(480, 480)])
  expect tab.count(css(".safe")) == 1 and tab.count(css("[mask] .safe")) == 0
  tab.click("Start over")
  expect tab.count(css(".safe")) == 1 and tab.count(css("[mask] .safe")) == 1
}

test "clicks on the profiles cost nothing, and one just outside the square draws to its edge" {
  tab = open_tab("/?night=9")
  for place in [(200, -40), (-40, 280), (400, -10)] { stroke(tab, [place]) }
  expect pen(tab) == (0, 0) and tab.count(css(".tug")) == 0 and tab.is_disabled("Undo")
  stroke(tab, [(20, -6)])
  expect pen(tab) == (20, 0)
}

test "a drag from the margin draws nothing, and one from the knot may leave the square" {
  tab = open_tab("/?night=1")
  stroke(tab, [(200, -40), (20, 20)])
  expect pen(tab) == (0, 0) and tab.is_disabled("Undo")
  stroke(tab, [(0, 0), (20, -40)])
  expect pen(tab) == (20, 0) and tab.count(css(".tug")) == 0
}

// Presses there, drags into the square and lets go. Returns whether that left any trace.
fn has_effect(tab: BrowserTab, place: (Int, Int), hand: Hand) -> Bool {
  stroke(tab, [place, (60, 60)], hand: hand)
  is_changed = not is_untouched(tab)
  if is_changed { tab.click("Start over") }
  is_changed
}

test "on every side, a press counts within 8 steps of the square, and not further out" {
  set_time_limit(120s)
  hand = each(Hand.mouse, Hand.finger)
  tab = open_tab("/?roof=9__")
  for out in [8, 9, 19] {
    (low, high) = (-out, 480 + out)
    for place in [(240, low), (240, high), (low, 240), (high, 240), (low, high), (high, low)] {
      expect (place, has_effect(tab, place, hand)) == (place, out <= 8)
    }
  }
}

test "further out, a press counts only on the knot or on the balloon's badge" {
  set_time_limit(120s)
  hand = each(Hand.mouse, Hand.finger)
  is_touch = hand == :finger
  tab = open_tab("/?roof=9__")
  for (place, counts) in [
    ((0, -11), true), ((-11, 0), true), ((0, -14), is_touch), ((-24, -24), is_touch),
    ((-28, -28), false), ((-70, -70), false), ((480, 496), true), ((496, 480), true),
    ((491, 491), true), ((494, 494), false), ((464, 492), false),
  ] {
    expect (place, has_effect(tab, place, hand)) == (place, counts)
  }
}

test "a finger that rests on the margin doesn't keep another from drawing" {
  tab = open_tab("/?roof=9__")
  chart = css(".chart")
  tab.finger_down(chart, 300.0, 530.0, finger: 2)
  tab.finger_down(chart, 0.0, 480.0)
  tab.finger_move(chart, 60.0, 420.0)
  tab.finger_move(chart, 400.0, 400.0, finger: 2)
  expect pen(tab) == (60, 60) and tab.count(css(".tug")) == 0
}

test "the goal is the castle's balloon, and fills its badge, in a climb and in the workshop" {
  tab = open_tab(each("/?night=9", "/?build=5__"))
  for part in [".silk:nth-child(2)", ".shirt", ".basket"] {
    expect tab.count(css(".goal {part}")) == 1
    expect attribute(tab, ".goal {part}", "d") == attribute(tab, ".cast .balloon {part}", "d")
  }

  (badge, balloon) =
    (tab.bounding_box(css(".goal circle")), tab.bounding_box(css(".goal .balloon")))
  expect badge.y <= balloon.y and balloon.y + balloon.height <= badge.y + badge.height
  expect balloon.height > badge.height * 0.8 and balloon.overlaps(badge)
}

// Each step of a straight line, after its first point.
fn straight(from: (Int, Int), to: (Int, Int)) -> List<(Int, Int)> {
  (across, up) = (to.0 - from.0, to.1 - from.1)
  steps = max(across.abs(), up.abs())
  List.filled_by(
    steps,
    i => (
      from.0 + (2 * across * (i + 1) + steps).floor_div(2 * steps),
      from.1 + (2 * up * (i + 1) + steps).floor_div(2 * steps),
    ),
  )
}

test "a drag that cuts a corner takes the knot round it, in one stroke and with no tug" {
  set_time_limit(120s)
  hand = each(Hand.mouse, Hand.finger)
  tab = open_tab("/?night=13")
  tab.set_frame_rate(10)
  if hand == :finger { tab.resize(390, 800) }
  stroke(tab, [(240, 250)])
  cut = straight((240, 250), (258, 290)) + straight((258, 290), (230, 320))
  stroke(tab, [(240, 250)] + cut, hand: hand)
  expect tab.count(css(".tug")) == 0
  expect (pen(tab).0 - 230).abs() <= 4 and (pen(tab).1 - 320).abs() <= 4
  tab.click("Undo")
  expect pen(tab) == (240, 250)
}

test "a quick drag by safe points isn't stranded by a corner between two of them" {
  tab = open_tab("/?night=1")
  clicks(tab, [(170, 300), (267, 214)])
  stroke(tab, [(267, 214), (273, 208), (279, 202), (285, 203), (291, 209), (297, 215), (303, 221)])
  expect pen(tab) == (303, 221) and tab.count(css(".tug")) == 0
}

test "the knot goes round by 20 steps and not by 21, in every light" {
  set_time_limit(120s)
  light = each("moon", "lantern", "dark")
  tab = open_tab("/?roof={smithy_code}&light={light}")
  clicks(tab, [(240, 250), (259, 290), (238, 311)])
  expect (pen(tab).0 - 238).abs() <= 4 and (pen(tab).1 - 311).abs() <= 4
  expect tab.count(css(".tug")) == 0
  tab.click("Start over")
  clicks(tab, [(240, 250), (259, 290), (237, 312)])
  expect pen(tab) == (259, 290) and tab.count(css(".tug")) == 1
}

test "a drag deep into a wall still tugs, and so does a click across it" {
  set_time_limit(120s)
  tab = open_tab("/?night=13")
  tab.set_frame_rate(10)
  stroke(tab, [(240, 250)])
  stroke(tab, [(240, 250)] + straight((240, 250), (215, 290)))
  expect pen(tab) == (238, 267) and tab.count(css(".tug")) == 1
  tab.click("Start over")
  clicks(tab, [(240, 250), (240, 330)])
  expect pen(tab) == (240, 269) and tab.count(css(".tug")) == 1
}
