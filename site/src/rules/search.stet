// Finds a way through the safe region, by Dijkstra's algorithm.
import ./roof { AnyLine, Goal, Point, Roof, directions, last_foothold }

const chart_width = last_foothold + 1

// A gentle way keeps to the middle of the safe region, so that a person can follow it as a hint.
pub type Manner = gentle | shortest

// The way begins with `from`, and ends as soon as it meets the goal.
pub fn way_to(roof: Roof, from: Point, goal: Goal, manner: Manner = :gentle) -> List<Point>? {
  claim if result is some(way) {
    roof.is_route(from, goal, way)
  } else {
    roof.is_cut_off(from, goal)
  }

  var came_from = List<Point?>.filled(chart_width * chart_width, none)
  var frontier = Heap<(Int, Point)>()
  came_from[cell(from)] = from
  frontier.push((0, from), is_cheaper)
  while frontier.pop(is_cheaper) is some((cost, point)) {
    invariant is_trail(roof, came_from, from)
    invariant every it: Point {
      if is_reached(came_from, it) {
        is_waiting(frontier.items(), it) or is_explored(roof, goal, came_from, it)
      }
    }

    if goal.is_met_at(point) { return retrace(came_from, from, point) }
    for tried, (across, up) in directions {
      invariant every it: Point {
        if is_reached(came_from, it) and it != point {
          is_waiting(frontier.items(), it) or is_explored(roof, goal, came_from, it)
        }
      }

      invariant every i in 0..tried {
        if point.shifted(directions[i].0, directions[i].1) is some(it)
            and roof.allows_step(point, it) {
          is_reached(came_from, it)
        }
      }

      next = point.shifted(across, up) else continue
      if came_from[cell(next)] is not none or not roof.allows_step(point, next) { continue }

      // A point costs the same from every side, so the first way to it is the cheapest.
      came_from[cell(next)] = point
      frontier.push((cost + cost_of(roof, next, manner), next), is_cheaper)
    }

    prove is_explored(roof, goal, came_from, point)
  }

  prove every line: AnyLine { not roof.is_route(from, goal, line.points) } by {
    stays_reached(roof, goal, came_from, from, line.points)
  }

  none
}

// This is for a checked roof's balloon or lock, from a point that a line can reach. Every step can
// be retraced, so there's always a way from there.
pub fn sure_way(roof: Roof, from: Point, goal: Goal, manner: Manner = :gentle) -> List<Point> {
  way_to(roof, from, goal, manner: manner) else panic("the climbers are cut off")
}

spec fn is_reached(came_from: [Point?], point: Point) -> Bool {
  came_from.get(cell(point)) is some(some(_))
}

spec fn is_waiting(frontier: [(Int, Point)], point: Point) -> Bool {
  any item in frontier { item.1 == point }
}

// The point doesn't meet the goal, and every step from it has been taken.
spec fn is_explored(roof: Roof, goal: Goal, came_from: [Point?], point: Point) -> Bool {
  not goal.is_met_at(point) and every next: Point {
    if roof.allows_step(point, next) { is_reached(came_from, next) }
  }
}

// Every point but the first was reached by an allowed step.
spec fn is_trail(roof: Roof, came_from: [Point?], from: Point) -> Bool {
  came_from.size == chart_width * chart_width
    and is_reached(came_from, from)
    and every point: Point {
      if point != from and came_from[cell(point)] is some(before) {
        roof.allows_step(before, point)
      }
    }
}

// Once all that was reached has been explored, no line gets out of it.
proof fn stays_reached(roof: Roof, goal: Goal, came_from: [Point?], from: Point, line: [Point]) {
  require is_reached(came_from, from)
  require every it: Point {
    if is_reached(came_from, it) { is_explored(roof, goal, came_from, it) }
  }

  claim not roof.is_route(from, goal, line)

  if line.size > 1 and roof.is_route(from, goal, line) {
    stays_reached(roof, goal, came_from, line[1], line[1..])
  }
}

fn cell(point: Point) -> Int { point.up * chart_width + point.across }

fn cost_of(roof: Roof, point: Point, manner: Manner) -> Int {
  match manner {
    :gentle => roof.slack + 4 * roof.gap(point).abs()
    :shortest => 1
  }
}

fn is_cheaper(a: (Int, Point), b: (Int, Point)) -> Bool { a.0 < b.0 }

fn retrace(came_from: [Point?], from: Point, to: Point) -> List<Point> {
  claim result.first() == from and result.last() == to
  claim every i in 1..result.size {
    result[i] != from and came_from.get(cell(result[i])) == some(some(result[i - 1]))
  }

  var route: List<Point> = [to], point = to
  while point != from {
    invariant route.first() == to and route.last() == point
    invariant every i in 1..route.size {
      route[i - 1] != from and came_from.get(cell(route[i - 1])) == some(some(route[i]))
    }

    point = came_from[cell(point)] else panic("a point was reached from nowhere")
    route.push(point)
  }

  route.reversed()
}
