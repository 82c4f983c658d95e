// Roofs for the tests, most of them simple enough to work out by hand.
import ./locks { Locks }
import ./nights
import ./plan { Corner, Height, Plan, Slack, max_corners }
import ./roof { Point, Progress, Roof }
import ./route { CheckedRoof }

// Both sides rise an eighth of a foot with each step, so the rope allows a lead of 40 steps.
pub const plain = Plan([], [], 5)

// The west side rises to 40 ft, drops to 16 ft and rises again. Its slopes are 41, 25 and 55.6 ft
// long, so its peak is at foothold 162 and its valley at 261.
pub const bump = Plan([(9, 40), (16, 16)], [], 5)

// The west climber has to go 8 ft below the start, and the east one has no way to follow.
pub const moat = Plan([(10, -8)], [], 5)

// Night 13's roof without its lock, as a link writes it.
pub const smithy_code = "6_14x44.28x12_17x42.31x14"

pub fn plan_of_night(number: Int) -> Plan {
  (nights.numbered(number) else panic("there's no such night")).plan
}

pub fn built(plan: Plan) -> Roof { plan.build() else panic("the plan is malformed") }

pub fn checked(plan: Plan) -> CheckedRoof { plan.checked() else panic("there is no route") }

pub fn chained(locks: Locks) -> CheckedRoof { checked(Plan { ..plain, locks }) }

pub fn at(across: Progress, up: Progress) -> Point { Point { across, up } }

// Makes a well-formed plan from generated heights.
pub fn plan_of(west: [Height], east: [Height], slack: Slack) -> Plan {
  Plan { west: spread(west), east: spread(east), slack }
}

fn spread(heights: [Height]) -> List<Corner> {
  count = min(heights.size, max_corners)
  List.filled_by(count, i => Corner { inward: (i + 1) * 50 / (count + 1), height: heights[i] })
}
