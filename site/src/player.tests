// What a player does and sees, for the page tests.
import test_tabs { BrowserTab, css, wait }
import ./reading
import ./rules/plan { Plan, slopes }
import ./rules/samples { checked }
import ./shapes { Vector }

pub fn attribute(tab: BrowserTab, selector: Str, name: Str) -> Text {
  tab.attribute(css(selector), name) else panic("the attribute is missing")
}

// Where an element is, if its transform begins with a translation.
pub fn position(tab: BrowserTab, selector: Str) -> Vector {
  transform = attribute(tab, selector, "transform").replace("translate(", "")
  reading.vectors(transform.cut(')').0)[0]
}

// Where the pen is, as (across, up).
pub fn pen(tab: BrowserTab) -> (Int, Int) {
  drawn = position(tab, ".pen")
  (drawn.x.to_int_clamped(-999, 999), 480 - drawn.y.to_int_clamped(-999, 999))
}

pub fn point(tab: BrowserTab, across: Int, up: Int) {
  tab.point_at(css(".chart"), F64(across), F64(480 - up))
}

// Presses at the first point, drags through the rest and lets go.
pub fn stroke(tab: BrowserTab, points: [(Int, Int)]) {
  for i, (across, up) in points {
    point(tab, across, up)
    if i == 0 { tab.pointer_down() }
  }

  tab.pointer_up()
}

// The locks' reading, and the numbers on the chart's open padlocks.
pub fn locks(tab: BrowserTab) -> (Text, Text) {
  (tab.texts(css(".locks p")).join(" "), tab.texts(css(".padlock.open")).join(" "))
}

// Clicks each point in turn.
pub fn clicks(tab: BrowserTab, points: [(Int, Int)]) {
  for place in points { stroke(tab, [place]) }
}

// Routes for two nights, worked out by hand from the heights of their corners.
pub const gatehouse_route = [(68, 165), (170, 337), (273, 165), (282, 150), (291, 165), (480, 480)]
pub const dovecote_route = [(183, 87), (355, 174), (116, 295), (183, 327), (480, 480)]

// Points along the roof's own route that the pen can slide between: each where a climber reaches a
// corner, each that's within reach of a lock, and one in every 30 besides.
pub fn waypoints(plan: Plan) -> List<(Int, Int)> {
  route = checked(plan).route
  var found = List<(Int, Int)>()
  for i in 1..route.size {
    (from, to) = (route[i - 1], route[i])
    is_corner = slopes(plan.west).any(it => from.across != it.last and to.across == it.last)
      or slopes(plan.east).any(it => from.up != it.last and to.up == it.last)
    is_at_lock = plan.locks.any(lock => lock.steps_to(to) <= 8)
    if is_corner or is_at_lock or i % 30 == 0 { found.push((to.across, to.up)) }
  }

  found
}

pub fn escape(tab: BrowserTab, route: [(Int, Int)]) {
  tab.set_frame_rate(10)
  stroke(tab, route)
  wait(1s)
}
