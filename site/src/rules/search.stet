// Finds a way through the safe region, by Dijkstra's algorithm.
import ./roof { Point, Roof, directions, last_foothold, summit }

const chart_width = last_foothold + 1

// The route begins with `from`. It keeps to the middle of the safe region, so that a person can
// follow it as a hint.
pub fn to_summit(roof: Roof, from: Point) -> List<Point>? {
  var came_from = List<Point?>.filled(chart_width * chart_width, none)
  var frontier = Heap<(Int, Point)>()
  came_from[cell(from)] = from
  frontier.push((0, from), is_cheaper)
  while frontier.pop(is_cheaper) is some((cost, point)) {
    if point == summit { return retrace(came_from, from) }
    for (across, up) in directions {
      next = point.shifted(across, up) else continue
      if came_from[cell(next)] is not none or not roof.allows_step(point, next) { continue }

      // A point costs the same from every side, so the first way to it is the cheapest.
      came_from[cell(next)] = point
      frontier.push((cost + cost_of(roof, next), next), is_cheaper)
    }
  }

  none
}

fn cell(point: Point) -> Int { point.up * chart_width + point.across }

fn cost_of(roof: Roof, point: Point) -> Int { roof.slack + 4 * roof.gap(point).abs() }

fn is_cheaper(a: (Int, Point), b: (Int, Point)) -> Bool { a.0 < b.0 }

fn retrace(came_from: [Point?], from: Point) -> List<Point> {
  var route: List<Point> = [summit], point = summit
  while point != from {
    point = came_from[cell(point)] else panic("a point was reached from nowhere")
    route.push(point)
  }

  route.reversed()
}
