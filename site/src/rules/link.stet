// A plan as a short code for a link, such as "7_17x40.29x14_22x16". That's the slack, and then each
// side's corners.
import ./plan { Corner, Height, Inward, Plan, Slack }

pub fn encode(plan: Plan) -> Text {
  "{plan.slack}_{encode_side(plan.west)}_{encode_side(plan.east)}"
}

fn encode_side(corners: [Corner]) -> Text {
  corners.map(corner => "{corner.inward}x{corner.height}").join(".")
}

// The plan is well formed, but it may have no route.
pub fn decode(code: Str) -> Plan? {
  [slack, west, east] = code.split('_').list() else return none
  plan = Plan {
    west: try decode_side(west),
    east: try decode_side(east),
    slack: try Slack.of(try slack.to_int()),
  }

  if plan.build() is none { none } else { plan }
}

fn decode_side(code: Str) -> List<Corner>? {
  var corners = List<Corner>()
  if code.is_empty() { return corners }
  for pair in code.split('.') {
    (inward, some(height)) = pair.cut('x') else return none
    corners.push(Corner {
      inward: try Inward.of(try inward.to_int()),
      height: try Height.of(try height.to_int()),
    })
  }

  corners
}
