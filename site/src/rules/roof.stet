// A roof, the chart of its two climbers, and the rope's rule.
//
// Each side of a roof is a row of footholds, and is straight from one to the next. Everything is
// a whole number, so the rule is exact.
import ./locks

// Both climbers start at foothold 0, and meet on the summit at this one.
pub const last_foothold = 480

// Lengths are in thousandths of a foot. The limit is far beyond any castle, and shows the prover
// that the rule can't overflow.
pub const foot = 1000
pub type Length = Int where -1000 * foot <= it <= 1000 * foot

pub fn in_feet(length: Int) -> F64 { F64(length) / F64(foot) }

pub type Progress = Int where 0 <= it <= last_foothold

// A place on one side: how far in it is from where its climber starts, and how far above.
pub data Spot { inward: Length, height: Length }

pub type Side { pub readonly footholds: List<Spot> }
  claim @footholds.size == last_foothold + 1
  claim every later in 0..@footholds.size {
    every earlier in 0..later { @footholds[earlier].inward < @footholds[later].inward }
  }

pub spec fn goes_inward(spots: [Spot]) -> Bool {
  every i in 1..spots.size { spots[i - 1].inward < spots[i].inward }
}

// Returns none unless there's a foothold for each Progress, and each is further in than the last.
pub fn Side.from(take footholds: List<Spot>) -> Side? {
  claim (result is not none)
    == (old footholds.size == last_foothold + 1 and goes_inward(old footholds))
  claim if result is some(side) { side.footholds == old footholds }

  if footholds.size != last_foothold + 1 { return none }
  for i in 1..footholds.size {
    if footholds[i - 1].inward >= footholds[i].inward { return none }
  }

  Side { footholds }
}

// A point on the chart. Across is the west climber's progress, and up is the east climber's.
pub data Point { across: Progress, up: Progress }

pub const start = Point { across: 0, up: 0 }
pub const summit = Point { across: last_foothold, up: last_foothold }

// Returns none if that would be off the chart.
pub fn Point.shifted(self, across: Int, up: Int) -> Point? {
  Point { across: try Progress.of(@across + across), up: try Progress.of(@up + up) }
}

// In one step, each climber goes one foothold forward, goes one back, or waits.
pub const directions = [(1, 1), (1, -1), (-1, 1), (-1, -1), (1, 0), (0, 1), (-1, 0), (0, -1)]

// How many steps it would take to get there, if there were no rope.
pub fn Point.steps_to(self, other: Point) -> Int {
  max((other.across - @across).abs(), (other.up - @up).abs())
}

pub data Roof { west: Side, east: Side, slack: Length }

// Where the west climber and the east climber stand.
pub fn Roof.positions(self, point: Point) -> (Spot, Spot) {
  (@west.footholds[point.across], @east.footholds[point.up])
}

// No two points stand for the same pair of positions, and each axis moves only its own climber.
pub proof fn each_point_is_one_pair(roof: Roof, a: Point, b: Point) {
  claim (roof.positions(a) == roof.positions(b)) == (a == b)
  claim (roof.positions(a).0 == roof.positions(b).0) == (a.across == b.across)
  claim (roof.positions(a).1 == roof.positions(b).1) == (a.up == b.up)
}

// How far the west climber is above the east one.
pub fn Roof.gap(self, point: Point) -> Int {
  @west.footholds[point.across].height - @east.footholds[point.up].height
}

pub fn Roof.is_safe(self, point: Point) -> Bool { -@slack <= @gap(point) <= @slack }

pub fn Roof.allows_step(self, from: Point, to: Point) -> Bool {
  from.steps_to(to) == 1 and @is_safe(from) and @is_safe(to)
}

// Whether a line begins at a point, and takes only steps that the rope allows.
pub spec fn Roof.is_line(self, from: Point, line: [Point]) -> Bool {
  line.first() == from and every i in 1..line.size { @allows_step(line[i - 1], line[i]) }
}

// Where a line is heading.
pub type Goal = balloon | lock(Point)

pub fn Goal.is_met_at(self, point: Point) -> Bool {
  match self {
    :balloon => point == summit
    :lock(lock) => locks.opens(point, lock)
  }
}

pub spec fn Roof.is_route(self, from: Point, goal: Goal, line: [Point]) -> Bool {
  @is_line(from, line) and goal.is_met_at(line[line.size - 1])
}

// A line of any length. A List has a limit, so a proof couldn't always make one a step longer.
pub spec data AnyLine { points: [Point] }

pub spec fn Roof.is_cut_off(self, from: Point, goal: Goal) -> Bool {
  every line: AnyLine { not @is_route(from, goal, line.points) }
}

// The gap as a share of the slack, which is from -1 to 1 at a safe point. This and `is_taut` are
// only for show.
pub fn Roof.strain(self, point: Point) -> F64 { F64(@gap(point)) / F64(@slack) }

pub fn Roof.is_taut(self, point: Point) -> Bool {
  directions.any(((across, up)) => point.shifted(across, up) is some(next) and not @is_safe(next))
}

// Whether the rope holds when the climbers are `part / whole` of the way through a step. The
// heights are multiplied by `whole`, so that nothing is rounded.
spec fn holds_partway(roof: Roof, from: Point, to: Point, part: Int, whole: Int) -> Bool {
  (west_from, east_from) = roof.positions(from)
  (west_to, east_to) = roof.positions(to)
  west = west_from.height * (whole - part) + west_to.height * part
  east = east_from.height * (whole - part) + east_to.height * part
  -roof.slack * whole <= west - east <= roof.slack * whole
}

// The rope holds at every moment of an allowed step, and not just at its ends.
pub proof fn rope_holds_all_along(roof: Roof, from: Point, to: Point, part: Int, whole: Int) {
  require roof.allows_step(from, to) and 0 <= part <= whole
  claim holds_partway(roof, from, to, part, whole)
  claim -1 <= to.across - from.across <= 1 and -1 <= to.up - from.up <= 1
}

// A step is never refused without cause.
pub proof fn only_the_rope_refuses(roof: Roof, from: Point, to: Point) {
  require from != to and -1 <= to.across - from.across <= 1 and -1 <= to.up - from.up <= 1
  require holds_partway(roof, from, to, 0, 1) and holds_partway(roof, from, to, 1, 1)
  claim roof.allows_step(from, to)
}
