// The check that a roof has a complete route. The search finds each leg, and CheckedRoof's claims
// say what the whole has to be, so a change to the search can't let a roof through without one.
import ./locks { are_all_open, is_open, opens }
import ./plan { Plan }
import ./roof { AnyLine, Goal, Point, Roof, start, summit }
import ./search

// Only a CheckedRoof can be climbed, and only `check` makes one. It keeps its plan, so that the
// pictures can be drawn from the same value that's climbed.
pub type CheckedRoof {
  pub readonly plan: Plan,
  pub readonly roof: Roof,
  pub readonly route: List<Point>,
}
  claim @plan.describes(@roof)
  claim @route.first() == start and @route.last() == summit
  claim every i in 1..@route.size { @roof.allows_step(@route[i - 1], @route[i]) }
  claim are_all_open(@plan.locks, @route)

// Whether an allowed line from the start opens every lock, and ends at the balloon.
pub spec fn is_complete(roof: Roof, locks: [Point], line: [Point]) -> Bool {
  roof.is_route(start, :balloon, line) and are_all_open(locks, line)
}

pub type Refusal = no_way_over | out_of_reach(lock_number: Int)
pub type Verdict = offered(CheckedRoof) | refused(Refusal)

// The route visits the locks in order, apart from any that it has opened in passing.
pub fn check(plan: Plan) -> Verdict {
  claim if result is :offered(checked) { checked.plan == plan }
  claim if result is :refused(_) and plan.build() returns some(built) {
    every line: List<Point> { not is_complete(built, plan.locks, line) }
  }

  // The reason is true, and names the lowest lock that's out of reach.
  claim if result is :refused(refusal) and plan.build() returns some(built) {
    match refusal {
      :no_way_over => built.is_cut_off(start, :balloon)
      :out_of_reach(number) => 1 <= number <= plan.locks.size
        and built.is_cut_off(start, :lock(plan.locks[number - 1]))
        and not built.is_cut_off(start, :balloon)
        and every lock in plan.locks[..number - 1] { not built.is_cut_off(start, :lock(lock)) }
    }
  }

  roof = plan.build() else return :refused(:no_way_over)
  var route: List<Point> = [start]
  for i, lock in plan.locks {
    invariant roof.is_line(start, route) and are_all_open(plan.locks[..i], route)

    proof open_is_in_reach(roof, route, lock)
    if is_open(lock, route) or lead_on(roof, edit route, :lock(lock)) { continue }
    prove every line: List<Point> { not is_complete(roof, plan.locks, line) } by {
      open_is_in_reach(roof, line, lock)
    }

    return :refused(
      if lead_on(roof, edit route, :balloon) { :out_of_reach(i + 1) } else { :no_way_over }
    )
  }

  if not lead_on(roof, edit route, :balloon) { return :refused(:no_way_over) }
  :offered(CheckedRoof { plan, roof, route })
}

// Extends the route to the goal, and returns false if there's no way there. Every step can be
// retraced, so it makes no difference where the route has got to.
fn lead_on(roof: Roof, edit route: List<Point>, goal: Goal) -> Bool {
  proved require roof.is_line(start, route)
  claim roof.is_line(start, route) and (old route).is_prefix_of(route)
  claim if result { roof.is_route(start, goal, route) } else { roof.is_cut_off(start, goal) }

  proof cut_off_all_along(roof, route, goal)
  way = search.way_to(roof, route[route.size - 1], goal) else return false
  route.extend(way[1..])
  true
}

// If the goal can't be reached from the end of a line, it can't be reached from the start either.
proof fn cut_off_all_along(roof: Roof, line: [Point], goal: Goal) {
  require roof.is_line(start, line)
  claim if roof.is_cut_off(line[line.size - 1], goal) { roof.is_cut_off(start, goal) }

  if line.size > 1 and roof.is_cut_off(line[line.size - 1], goal) {
    (before, end) = (line[line.size - 2], line[line.size - 1])
    prove every way: AnyLine { not roof.is_route(before, goal, way.points) } by {
      longer = AnyLine { points: [end] + way.points }
      prove not roof.is_route(end, goal, longer.points)
    }

    cut_off_all_along(roof, line[..line.size - 1], goal)
  }
}

// A line that opens a lock begins with a route to it.
proof fn open_is_in_reach(roof: Roof, line: [Point], lock: Point) {
  claim if roof.is_line(start, line) and is_open(lock, line) {
    not roof.is_cut_off(start, :lock(lock))
  }

  if roof.is_line(start, line) and line.find_where(point => opens(point, lock)) is some(at) {
    way = AnyLine { points: line[..=at] }
    prove roof.is_route(start, :lock(lock), way.points)
  }
}
