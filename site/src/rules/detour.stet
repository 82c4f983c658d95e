// The short way round a corner that a pull has cut. It's sought at each move of a drag, so unlike
// search.stet, this looks only near the pen.
import ./roof { AnyLine, Point, Roof, directions }

// A pen that's this near the pointer has kept up with it.
const near_enough = 4

// A longer way round is a part of the maze, which the player has to find.
const most_steps = 20

// Whether a line of allowed steps ends within 4 of the target.
spec fn ends_near(roof: Roof, from: Point, target: Point, line: [Point]) -> Bool {
  roof.is_line(from, line) and line[line.size - 1].steps_to(target) <= 4
}

// Whether it would take more than 20 allowed steps to come within 4 of the target.
pub spec fn has_no_short_way(roof: Roof, from: Point, target: Point) -> Bool {
  every line: AnyLine {
    if ends_near(roof, from, target, line.points) { line.points.size - 1 > 20 }
  }
}

// The way begins with `from`, which is all of it if that's near enough already.
pub fn find(roof: Roof, from: Point, target: Point) -> List<Point>? {
  claim if result is some(way) {
    ends_near(roof, from, target, way) and way.size - 1 <= 20 and every other: AnyLine {
      if ends_near(roof, from, target, other.points) { way.size <= other.points.size }
    }
  } else {
    has_no_short_way(roof, from, target)
  }

  if from.steps_to(target) > near_enough + most_steps { return none }

  var ways: List<List<Point>> = [[from]], reached = Set.of([from])
  for steps in 0..=most_steps {
    invariant every way in ways { roof.is_line(from, way) and way.size == steps + 1 }
    invariant every point in reached {
      ends_one_of(ways, point)
        or (point.steps_to(target) > near_enough and is_surrounded(roof, reached, point))
    }

    // No shorter way has been missed, so the first that's near enough is the shortest.
    invariant has_all_within(roof, from, steps, reached)
    invariant every line: AnyLine {
      if ends_near(roof, from, target, line.points) { line.points.size > steps }
    }

    if ways.first_where(way => end_of(way).steps_to(target) <= near_enough) is some(way) {
      return way
    }

    spec earlier = reached
    ways = one_step_longer(roof, ways, edit reached)
    proof spreads(roof, from, steps, earlier, reached)
  }

  none
}

// Gives a way to each point that's newly reached.
fn one_step_longer(roof: Roof, ways: [List<Point>], edit reached: Set<Point>) -> List<List<Point>> {
  claim every way in result { extends_one_of(roof, ways, way) }
  claim every way in ways { is_surrounded(roof, reached, end_of(way)) }
  claim every point in old reached { reached.has(point) }
  claim every point in reached { (old reached).has(point) or ends_one_of(result, point) }

  var longer = List<List<Point>>()
  for i, way in ways {
    invariant every done in ways[..i] { is_surrounded(roof, reached, end_of(done)) }

    // The straight steps come last in the list, and trying them first keeps a way from zigzagging.
    for tried, (across, up) in reverse directions {
      invariant every j in tried + 1..8 {
        if end_of(way).shifted(directions[j].0, directions[j].1) is some(it)
            and roof.allows_step(end_of(way), it) {
          reached.has(it)
        }
      }

      next = end_of(way).shifted(across, up) else continue
      if roof.allows_step(end_of(way), next) and reached.add(next) { longer.push(way + [next]) }
    }
  }

  longer
}

fn end_of(way: [Point]) -> Point { way[way.size - 1] }

spec fn ends_one_of(ways: [List<Point>], point: Point) -> Bool {
  any way in ways { way.last() == point }
}

spec fn extends_one_of(roof: Roof, ways: [List<Point>], longer: [Point]) -> Bool {
  any way in ways {
    longer.size == way.size + 1
      and way.is_prefix_of(longer)
      and roof.allows_step(end_of(way), end_of(longer))
  }
}

spec fn is_surrounded(roof: Roof, reached: Set<Point>, point: Point) -> Bool {
  every next: Point {
    if roof.allows_step(point, next) { reached.has(next) }
  }
}

// Every line of at most this many steps ends at a point that has been reached.
spec fn has_all_within(roof: Roof, from: Point, steps: Int, reached: Set<Point>) -> Bool {
  every line: AnyLine {
    if roof.is_line(from, line.points) and line.points.size <= steps + 1 {
      reached.has(line.points[line.points.size - 1])
    }
  }
}

proof fn spreads(roof: Roof, from: Point, steps: Int, earlier: Set<Point>, reached: Set<Point>) {
  require steps >= 0 and has_all_within(roof, from, steps, earlier)
  require every point in earlier { reached.has(point) and is_surrounded(roof, reached, point) }
  claim has_all_within(roof, from, steps + 1, reached)

  prove every line: AnyLine {
    if roof.is_line(from, line.points) and line.points.size == steps + 2 {
      reached.has(line.points[steps + 1])
    }
  } by {
    if roof.is_line(from, line.points) and line.points.size == steps + 2 {
      shorter = AnyLine { points: line.points[..=steps] }
      prove roof.is_line(from, shorter.points)
      prove earlier.has(shorter.points[steps])
      prove roof.allows_step(line.points[steps], line.points[steps + 1])
    }
  }
}
