// What a player does and sees, for the page tests. A point of the chart is (across, up).
import test_tabs { BrowserTab, css, open_blank_tab, wait }
import ./reading
import ./rules/plan { Plan, slopes }
import ./rules/samples { checked }
import ./shapes { Vector }

pub type Hand = mouse | finger

// For a finger, the window has a touch screen. Nothing in it is animated, so it can be measured.
pub fn open_window(address: Str, width: Int, height: Int, hand: Hand = :mouse) -> BrowserTab {
  tab = open_blank_tab()
  if hand == :finger { tab.add_touch_screen() }
  tab.resize(width, height)
  tab.visit(address)
  tab.set_frame_rate(10)
  tab.set_reduced_motion(true)
  tab
}

pub const stars_key = "two-over-the-wall.progress"

// A tab with no page yet, in a browser that has saved this many stars for each of the first nights.
pub fn with_stars(nights: Int, stars: Int) -> BrowserTab {
  tab = open_blank_tab()
  pairs = List.filled_by(nights, i => "[{i + 1},{stars}]").join(",")
  tab.store(:local, stars_key, "\{\"best_by_night\":[{pairs}]}")
  tab
}

pub fn choose_night(tab: BrowserTab, name: Str) {
  tab.click("Nights")
  tab.click(css(".tile", showing: name))
}

pub fn attribute(tab: BrowserTab, selector: Str, name: Str) -> Text {
  tab.attribute(css(selector), name) else panic("the attribute is missing")
}

// Where an element is, if its transform begins with a translation.
pub fn position(tab: BrowserTab, selector: Str) -> Vector {
  transform = attribute(tab, selector, "transform").replace("translate(", "")
  reading.vectors(transform.cut(')').0)[0]
}

pub fn pen(tab: BrowserTab) -> (Int, Int) {
  drawn = position(tab, ".pen")
  (drawn.x.to_int_clamped(-999, 999), 480 - drawn.y.to_int_clamped(-999, 999))
}

// The bends of the line on the chart, as SVG writes them.
pub fn line(tab: BrowserTab) -> Text { attribute(tab, ".line", "points") }

// Whether the climb has no step, no tug and no hint.
pub fn is_untouched(tab: BrowserTab) -> Bool {
  line(tab) == "0.0,480.0" and tab.count(css(".tug, .hint")) == 0
}

// The locks' reading, and the numbers on the chart's open padlocks.
pub fn open_locks(tab: BrowserTab) -> (Text, Text) {
  (tab.texts(css(".locks p")).join(" "), tab.texts(css(".padlock.open")).join(" "))
}

// Here and below, a place is in the target's viewBox, or in its pixels if it has none.
pub fn hold_at(tab: BrowserTab, target: Str, place: Vector, hand: Hand = :mouse) {
  match hand {
    :finger => tab.finger_down(target, place.x, place.y)
    :mouse => {
      tab.point_at(target, place.x, place.y)
      tab.pointer_down()
    }
  }
}

fn move_at(tab: BrowserTab, target: Str, place: Vector, hand: Hand) {
  match hand {
    :finger => tab.finger_move(target, place.x, place.y)
    :mouse => tab.point_at(target, place.x, place.y)
  }
}

pub fn lift(tab: BrowserTab, hand: Hand = :mouse) {
  match hand {
    :finger => tab.finger_up()
    :mouse => tab.pointer_up()
  }
}

// Presses at the first place, drags through the rest and lets go.
pub fn drag(tab: BrowserTab, target: Str, places: [Vector], hand: Hand = :mouse) {
  hold_at(tab, target, places[0], hand: hand)
  for place in places[1..] { move_at(tab, target, place, hand) }
  lift(tab, hand: hand)
}

fn on_chart(point: (Int, Int)) -> Vector { Vector(F64(point.0), F64(480 - point.1)) }

pub fn hold(tab: BrowserTab, point: (Int, Int), hand: Hand = :mouse) {
  hold_at(tab, css(".chart"), on_chart(point), hand: hand)
}

pub fn move_to(tab: BrowserTab, point: (Int, Int), hand: Hand = :mouse) {
  move_at(tab, css(".chart"), on_chart(point), hand)
}

// A drag through these points of the chart.
pub fn stroke(tab: BrowserTab, points: [(Int, Int)], hand: Hand = :mouse) {
  drag(tab, css(".chart"), points.map(on_chart), hand: hand)
}

// A drag on the workshop's castle, by places on Pip's side, each as (feet in, feet up).
pub fn castle_stroke(tab: BrowserTab, places: [(Int, Int)]) {
  in_view_box = places.map(((inward, height)) => Vector(F64(inward - 50), F64(-height)) * 10.0)
  drag(tab, css(".editor"), in_view_box)
}

// Clicks each point in turn.
pub fn clicks(tab: BrowserTab, points: [(Int, Int)]) {
  for place in points { stroke(tab, [place]) }
}

// Routes for two nights, worked out by hand from the heights of their corners.
pub const gatehouse_route = [(68, 165), (170, 337), (273, 165), (282, 150), (291, 165), (480, 480)]
pub const dovecote_route = [(183, 87), (355, 174), (116, 295), (183, 327), (480, 480)]

// Points along the roof's own route that the pen can slide between: each where a climber reaches a
// corner, each that's within reach of a lock, and one in every 30 besides.
pub fn waypoints(plan: Plan) -> List<(Int, Int)> {
  route = checked(plan).route
  var found = List<(Int, Int)>()
  for i in 1..route.size {
    (from, to) = (route[i - 1], route[i])
    is_corner = slopes(plan.west).any(it => from.across != it.last and to.across == it.last)
      or slopes(plan.east).any(it => from.up != it.last and to.up == it.last)
    is_at_lock = plan.locks.any(lock => lock.steps_to(to) <= 8)
    if is_corner or is_at_lock or i % 30 == 0 { found.push((to.across, to.up)) }
  }

  found
}

pub fn escape(tab: BrowserTab, route: [(Int, Int)]) {
  tab.set_frame_rate(10)
  stroke(tab, route)
  wait(1s)
}
