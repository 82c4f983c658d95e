// The player's line on the chart. Whatever the page does to it, it stays a legal line.
import ./detour { has_no_short_way }
import ./locks { is_escape, is_open }
import ./roof { Point, Roof, directions, start }
import ./route { CheckedRoof }

// The roof is shared, so a copy of a climb is only as large as its line.
pub type Climb { pub readonly checked: Frozen<CheckedRoof>, pub readonly line: List<Point> }
  claim @line.first() == start
  claim every i in 1..@line.size { @checked.roof.allows_step(@line[i - 1], @line[i]) }
  // An escape is the end of the line.
  claim every points in 1..@line.size { not is_escape(@checked.plan.locks, @line[..points]) }
  claim every method { identical(@checked, old @checked) }
  // Only cutting it back changes what has been drawn.
  claim every method except [cut_to] {
    (old @line).is_prefix_of(@line) and (not old @is_over() or @line == old @line)
  }

pub fn Climb.new(take checked: CheckedRoof) -> Climb {
  claim identical(result.checked, Frozen.of(old checked)) and result.line == [start]

  Climb { checked: Frozen.of(checked), line: [start] }
}

pub fn Climb.roof(self) -> read Roof { @checked.roof }
pub fn Climb.locks(self) -> [Point] { @checked.plan.locks }
pub fn Climb.opened(self) -> List<Bool> { @locks().map(lock => is_open(lock, @line)) }
pub fn Climb.tip(self) -> Point { @line[@line.size - 1] }
pub fn Climb.is_over(self) -> Bool { is_escape(@locks(), @line) }

// This is the only way that a line grows.
pub fn Climb.step(edit self, to: Point) -> Bool {
  claim result == (not old @is_over() and @checked.roof.allows_step(old @tip(), to))
  claim if result { @line == old @line + [to] } else { @line == old @line }

  if @is_over() or not @roof().allows_step(@tip(), to) { return false }
  @line.push(to)
  true
}

// Takes each step of a way that begins at the pen, unless the line escapes before its end.
pub fn Climb.walk(edit self, way: [Point]) {
  proved require @roof().is_line(@tip(), way)
  claim @is_over() or @tip() == way[way.size - 1]

  for i in 1..way.size {
    invariant @is_over() or @tip() == way[i - 1]

    _ = @step(way[i])
  }
}

pub fn Climb.cut_to(edit self, points: Int) {
  require 1 <= points <= @line.size
  claim @line == (old @line)[..points]

  @line.truncate(points)
}

// Draws a straight line toward the target, and stops where the rope first refuses.
pub fn Climb.draw_toward(edit self, target: Point) {
  // The pen stops short only at an escape, or where its next step would part the climbers.
  claim @tip() == target or @is_over() or any next: Point {
    @tip().steps_to(next) == 1
      and next.steps_to(target) < @tip().steps_to(target)
      and not @checked.roof.is_safe(next)
  }

  from = @tip()
  steps = from.steps_to(target)
  for done in 1..steps + 1 {
    invariant @tip().across
      == from.across + share(target.across - from.across, done - 1, max(steps, 1))
    invariant @tip().up == from.up + share(target.up - from.up, done - 1, max(steps, 1))

    proof shares_creep(target.across - from.across, done, steps)
    proof shares_creep(target.up - from.up, done, steps)
    across = from.across + share(target.across - from.across, done, steps)
    up = from.up + share(target.up - from.up, done, steps)
    if not @step(Point { across, up }) { return }
  }
}

// `part / whole` of the distance, to the nearest step.
fn share(distance: Int, part: Int, whole: Int) -> Int {
  (2 * distance * part + whole).floor_div(2 * whole)
}

// A share moves by at most one at a time, and always does along the longer axis.
proof fn shares_creep(distance: Int, part: Int, whole: Int) {
  require 1 <= part <= whole <= 480 and distance.abs() <= whole

  spec now = share(distance, part, whole)
  spec before = share(distance, part - 1, whole)
  claim (now - before).abs() <= 1 and (distance - now).abs() <= whole - part
  claim if distance.abs() == whole { (distance - before).abs() == whole - part + 1 }
}

// Follows the edge of the safe region for as long as that leads nearer to the target. Without
// this, the pen would stick each time that a hand brushed the edge.
pub fn Climb.slide_toward(edit self, target: Point) {
  claim distance_squared(@tip(), target) <= distance_squared(old @tip(), target)
  claim if (old @tip()).steps_to(target) <= 4 { @tip().steps_to(target) <= 4 }

  while @nearer_step(target) is some(next) {
    invariant if (old @tip()).steps_to(target) <= 4 { @tip().steps_to(target) <= 4 }

    proof stays_near(@tip(), next, target)
    if not @step(next) { return }
  }
}

// Sliding can't get round an inside corner, since the first steps lead away from the target.
pub fn Climb.go_round_to(edit self, target: Point) {
  claim @is_over() or @tip().steps_to(target) <= 4 or has_no_short_way(@roof(), @tip(), target)
  claim if has_no_short_way(@roof(), old @tip(), target) { @line == old @line }

  way = detour.find(@roof(), @tip(), target) else return
  @walk(way)
  @slide_toward(target)
}

fn Climb.nearer_step(self, target: Point) -> Point? {
  tip = @tip()
  directions
    .filter_map(((across, up)) => tip.shifted(across, up))
    .filter(next => @roof().allows_step(tip, next))
    .filter(next => distance_squared(next, target) < distance_squared(tip, target))
    .min_by(next => distance_squared(next, target))
}

fn distance_squared(a: Point, b: Point) -> Int {
  (a.across - b.across).pow(2) + (a.up - b.up).pow(2)
}

// A step that's nearer as the crow flies never leaves the 4 steps around the target.
proof fn stays_near(from: Point, to: Point, target: Point) {
  require from.steps_to(to) == 1 and distance_squared(to, target) < distance_squared(from, target)
  claim if from.steps_to(target) <= 4 { to.steps_to(target) <= 4 }
}
