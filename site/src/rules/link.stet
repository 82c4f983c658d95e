// A plan as a short code for a link, such as "7_17x40.29x14_22x16". That's the slack, and then each
// side's corners. Its locks have a code of their own, such as "371x52.135x452".
import ./locks { Locks }
import ./plan { Corner, Height, Inward, Plan, Slack }
import ./roof { Point, Progress }

pub fn encode(plan: Plan) -> Text {
  "{plan.slack}_{encode_side(plan.west)}_{encode_side(plan.east)}"
}

fn encode_side(corners: [Corner]) -> Text {
  corners.map(corner => "{corner.inward}x{corner.height}").join(".")
}

pub fn encode_locks(locks: [Point]) -> Text {
  locks.map(lock => "{lock.across}x{lock.up}").join(".")
}

// The plan is well formed, but it may have no route.
pub fn decode(code: Str, locks_code: Str = "") -> Plan? {
  [slack, west, east] = code.split('_').list() else return none
  plan = Plan {
    west: try decode_side(west),
    east: try decode_side(east),
    slack: try Slack.of(try slack.to_int()),
    locks: try decode_locks(locks_code),
  }

  if plan.build() is none { none } else { plan }
}

fn decode_side(code: Str) -> List<Corner>? {
  var corners = List<Corner>()
  if code.is_empty() { return corners }
  for pair in code.split('.') {
    (inward, some(height)) = pair.cut('x') else return none
    corners.push(Corner {
      inward: try Inward.of(try inward.to_int()),
      height: try Height.of(try height.to_int()),
    })
  }

  corners
}

fn decode_locks(code: Str) -> Locks? {
  var locks = List<Point>()
  if code.is_empty() { return Locks.of(locks) }
  for pair in code.split('.') {
    (across, some(up)) = pair.cut('x') else return none
    locks.push(Point {
      across: try Progress.of(try across.parse_digits(10)),
      up: try Progress.of(try up.parse_digits(10)),
    })
  }

  Locks.of(locks)
}
