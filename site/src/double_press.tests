import test_tabs { BrowserTab, css, open_blank_tab, wait }
import ./player { attribute, clicks, pen }
import ./shapes { Vector }

with test_tabs

fn open_window(address: Str, width: Int, height: Int) -> BrowserTab {
  tab = open_blank_tab()
  if width < 900 { tab.add_touch_screen() }
  tab.resize(width, height)
  tab.visit(address)
  tab.set_frame_rate(10)
  tab
}

fn middle(tab: BrowserTab, target: Str) -> Vector {
  box = tab.bounding_box(target)
  Vector(box.x + box.width / 2.0, box.y + box.height / 2.0)
}

// Where a point of the chart is in the window.
fn on_chart(tab: BrowserTab, across: F64, up: F64) -> Vector {
  box = tab.bounding_box(css(".chart"))
  Vector(box.x, box.y) + Vector(76.0 + across, 500.0 - up) * (box.width / 576.0)
}

// Presses whatever is at this place in the window.
fn press(tab: BrowserTab, place: Vector, is_touch: Bool = false) {
  top = css(if tab.count(css("dialog")) > 0 { "dialog" } else { "html" })
  box = tab.bounding_box(top)
  if is_touch {
    tab.finger_down(top, place.x - box.x, place.y - box.y)
    tab.finger_up()
  } else {
    tab.point_at(top, place.x - box.x, place.y - box.y)
    tab.pointer_down()
    tab.pointer_up()
  }
}

fn press_twice(tab: BrowserTab, place: Vector, is_touch: Bool = false) {
  press(tab, place, is_touch: is_touch)
  wait(100ms)
  press(tab, place, is_touch: is_touch)
}

fn is_untouched(tab: BrowserTab) -> Bool {
  tab.count(css("dialog, .tug, .hint")) == 0 and attribute(tab, ".line", "points") == "0.0,480.0"
}

test "a double click on a night brings its line back as it was left, and a later click draws" {
  set_time_limit(120s)
  tab = open_window("/?night=12", 1366, 657)
  clicks(tab, [(200, 0), (60, 65), (0, 300), (30, 33), (0, 0)])
  drawn = attribute(tab, ".line", "points")
  tab.visit("/?night=1")
  tab.click("Nights")
  tile = middle(tab, css(".tile", showing: "The Crown"))
  press_twice(tab, tile)
  expect attribute(tab, ".line", "points") == drawn and tab.count(css(".tug")) == 2
  expect pen(tab) == (0, 0) and tab.is_disabled("Undo")
  wait(1s)
  press(tab, tile)
  expect pen(tab) != (0, 0) and tab.texts(css(".tugs p")) == ["The guard is awake"]
}

test "a double tap on Close or on Climb it draws nothing" {
  (address, button) =
    each(("/?night=13", "Close"), ("/?build=6_14x44.28x12_17x42.31x14", "Climb it"))
  tab = open_window(address, 844, 390)
  if button == "Close" { tab.tap("Nights") }
  press_twice(tab, middle(tab, button), is_touch: true)
  expect is_untouched(tab)
}

test "a double click outside the list draws nothing, and quick clicks on the chart all draw" {
  tab = open_window("/?night=13", 1280, 800)
  tab.click("Nights")
  press_twice(tab, on_chart(tab, 470.0, 20.0))
  expect is_untouched(tab)
  clicks(tab, [(100, 100)])
  wait(100ms)
  clicks(tab, [(120, 120)])
  expect pen(tab) == (120, 120)
}
