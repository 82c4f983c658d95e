// The check that a roof has a complete route. The search proposes one, and the small code here
// decides, so a change to the search can't let a roof through without one.
import ./plan { Plan }
import ./roof { Point, Roof, start, summit }
import ./search

// Whether a line begins at the start and takes only steps that the rope allows.
fn is_legal(roof: Roof, line: [Point]) -> Bool {
  line.first() == start and every i in 1..line.size { roof.allows_step(line[i - 1], line[i]) }
}

// Only a CheckedRoof can be climbed, and only `check` makes one. It keeps its plan, so that the
// pictures can be drawn from the same value that's climbed.
pub type CheckedRoof {
  pub readonly plan: Plan,
  pub readonly roof: Roof,
  pub readonly route: List<Point>,
}
  claim @plan.describes(@roof)
  claim @route.first() == start and @route.last() == summit
  claim every i in 1..@route.size { @roof.allows_step(@route[i - 1], @route[i]) }

pub fn check(plan: Plan) -> CheckedRoof? {
  claim if result is some(checked) { checked.plan == plan }
  claim if result is none and plan.build() returns some(built) { built.is_cut_off(start) }

  roof = try plan.build()
  route = try search.to_summit(roof, start)
  if not is_legal(roof, route) or route.last() != summit { return none }
  CheckedRoof { plan, roof, route }
}
