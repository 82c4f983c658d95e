import test_tabs { BrowserTab, css, open_tab, wait }
import ./player {
  Hand, castle_stroke, clicks, drag, escape, gatehouse_route, hold_at, is_untouched, line, move_to,
  open_window, pen, stroke,
}
import ./rules/samples { smithy_code }
import ./shapes { Vector }

with test_tabs

fn hand_for(width: Int) -> Hand {
  if width < 900 { :finger } else { :mouse }
}

fn middle(tab: BrowserTab, target: Str) -> Vector {
  box = tab.bounding_box(target)
  Vector(box.x + box.width / 2.0, box.y + box.height / 2.0)
}

// Where a point of the chart is in the window.
fn in_window(tab: BrowserTab, across: F64, up: F64) -> Vector {
  box = tab.bounding_box(css(".chart"))
  Vector(box.x, box.y) + Vector(76.0 + across, 500.0 - up) * (box.width / 576.0)
}

// Presses whatever is at this place in the window.
fn press(tab: BrowserTab, place: Vector, hand: Hand = :mouse) {
  top = css(if tab.count(css("dialog")) > 0 { "dialog" } else { "html" })
  box = tab.bounding_box(top)
  drag(tab, top, [place - Vector(box.x, box.y)], hand: hand)
}

fn press_twice(tab: BrowserTab, place: Vector, hand: Hand = :mouse) {
  press(tab, place, hand: hand)
  wait(100ms)
  press(tab, place, hand: hand)
}

// No dialog is left open, and nothing was drawn.
fn is_bare(tab: BrowserTab) -> Bool { tab.count(css("dialog")) == 0 and is_untouched(tab) }

test "a double click on a night brings its line back as it was left, and a later click draws" {
  set_time_limit(120s)
  tab = open_window("/?night=12", 1366, 657)
  clicks(tab, [(200, 0), (60, 65), (0, 300), (30, 33), (0, 0)])
  drawn = line(tab)
  tab.visit("/?night=1")
  tab.click("Nights")
  tile = middle(tab, css(".tile", showing: "The Crown"))
  press_twice(tab, tile)
  expect line(tab) == drawn and tab.count(css(".tug")) == 2
  expect pen(tab) == (0, 0) and tab.is_disabled("Undo")
  wait(1s)
  press(tab, tile)
  expect pen(tab) != (0, 0) and tab.texts(css(".tugs p")) == ["The guard is awake"]
}

test "a double tap on Close or on Climb it draws nothing" {
  (address, button) = each(("/?night=13", "Close"), ("/?build={smithy_code}", "Climb it"))
  tab = open_window(address, 844, 390, hand: :finger)
  if button == "Close" { tab.tap("Nights") }
  press_twice(tab, middle(tab, button), hand: :finger)
  expect is_bare(tab)
}

test "a double click outside the list draws nothing, and quick clicks on the chart all draw" {
  tab = open_window("/?night=13", 1280, 800)
  tab.click("Nights")
  press_twice(tab, in_window(tab, 470.0, 20.0))
  expect is_bare(tab)
  clicks(tab, [(100, 100)])
  wait(100ms)
  clicks(tab, [(120, 120)])
  expect pen(tab) == (120, 120)
}

test "in any window, a double press on any control of a dialog changes no night" {
  set_time_limit(120s)
  (width, height) = each((1280, 800), (390, 800), (844, 390))
  tab = open_window("/?night=13", width, height, hand: hand_for(width))
  tiles = List.filled_by(16, i => ("Nights", css(`.tile[href="?night=` + "{i + 1}" + `"]`)))
  for (opener, control) in tiles + [("Nights", "Close"), ("How to play", "To the roof")] {
    tab.click(opener)
    tab.hover(control)
    press_twice(tab, middle(tab, control), hand: hand_for(width))

    // A step, a tug, a hint and Start over would each be kept.
    expect (control, tab.stored_keys(:local)) == (control, [])
    if tab.count(css("dialog")) > 0 { tab.press("escape") }
  }
}

test "whatever opens a climb, a second press on it draws nothing, and a later one does" {
  set_time_limit(120s)
  (address, button, width, height) = each(
    ("/?build=5__", "Climb it", 844, 390),
    ("/?roof=torn", "Back to the story", 390, 800),
    ("/?roof=5__", "Another roof", 1280, 800),
    ("/?night=1", "Next night", 1280, 800),
  )

  tab = open_window(address, width, height, hand: hand_for(width))
  if button == "Another roof" { escape(tab, [(480, 480)]) }
  if button == "Next night" { escape(tab, gatehouse_route) }
  place = middle(tab, button)
  press(tab, place)

  // The ending's buttons are clear of the chart, so this moves the chart beneath them.
  if width == 1280 { tab.resize(600, 1000) }
  press(tab, place)
  expect is_bare(tab)
  wait(1s)
  press(tab, place)
  expect not is_bare(tab)
}

test "a press counts if it's over half a second later or 40 px off, and else not even as a drag" {
  set_time_limit(120s)
  tab = open_window("/?roof=9__", 1280, 800)
  for (delay, right, down, counts) in [
    (0ms, 0.0, 0.0, false), (480ms, 0.0, 0.0, false), (520ms, 0.0, 0.0, true),
    (0ms, 39.0, 0.0, false), (0ms, 0.0, -41.0, true), (0ms, -27.0, 27.0, false),
    (0ms, 30.0, 30.0, true),
  ] {
    tab.click("How to play")
    press(tab, in_window(tab, 400.0, 400.0))
    wait(delay)
    hold_at(tab, css("html"), in_window(tab, 400.0, 400.0) + Vector(right, down))
    wait(1s)
    move_to(tab, (100, 100))
    tab.pointer_up()
    expect (delay, right, down, not is_bare(tab)) == (delay, right, down, counts)
    tab.click("Start over")
  }
}

test "a dialog that a key closes holds back no press" {
  tab = open_window("/?night=13", 1280, 800)
  tab.click("Nights")
  inside = in_window(tab, 100.0, 355.0)
  press(tab, inside)
  expect tab.count(css("dialog")) == 1
  tab.press("escape")
  press(tab, inside)
  expect pen(tab) != (0, 0)
}

test "a double press that closes a dialog doesn't pick up a lock in the workshop" {
  tab = open_window("/?build=5__&locks=440x440", 1280, 800)
  tab.click("How to play")
  press(tab, in_window(tab, 440.0, 440.0))
  stroke(tab, [(440, 440), (300, 300)])
  wait(1s)
  expect tab.address().contains("locks=440x440")
  stroke(tab, [(440, 440), (300, 300)])
  wait(1s)
  expect tab.address().contains("locks=300x300")
}

test "a double press that closes a dialog does pick up a corner of the castle" {
  tab = open_window("/?build=5_5x30_", 1280, 800)
  corner = middle(tab, css(".handle .dot"))
  tab.click("How to play")
  press(tab, corner)
  expect tab.count(css("dialog")) == 0
  wait(100ms)
  castle_stroke(tab, [(5, 30), (5, 40)])
  expect tab.address() == "/?build=5_5x40_&light=moon"
}

test "a double press that closes a dialog doesn't work a button beneath it" {
  set_time_limit(120s)
  tab = open_window("/?night=16", 1920, 945)
  for key in ["up", "up", "ctrl+z"] { tab.press(key) }
  for button in ["Undo", "Redo", "Start over", "Ask the owl"] {
    place = middle(tab, button)
    tab.click("How to play")
    press_twice(tab, place)
    expect tab.count(css("dialog")) == 0
    expect (button, pen(tab), tab.count(css(".hint"))) == (button, (0, 1), 0)
  }
}

test "a double click that opens the showing night again draws nothing either" {
  tab = open_window("/?night=12", 1280, 800)
  open_tab("/?night=12").press("up")
  tab.click("Nights")
  press_twice(tab, middle(tab, css(".tile", showing: "The Crown")))
  expect pen(tab) == (0, 1) and tab.count(css(".tug")) == 0
}
