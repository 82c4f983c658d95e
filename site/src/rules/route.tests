import ./plan { Height, Slack }
import ./samples { built, bump, moat, plain, plan_of }

test "two equal sides are climbed along the diagonal" {
  checked = check(plain) else panic("no route")
  expect checked.route.size == 481 and checked.route.all(point => point.across == point.up)
}

test "a bump on one side sends the other climber back" {
  route = (check(bump) else panic("no route")).route
  expect any i in 1..route.size { route[i].up < route[i - 1].up }
}

test "a gutter is refused until the rope is long enough" {
  expect check(moat) is none
  expect check(Plan { ..moat, slack: 7 }) is none
  expect check(Plan { ..moat, slack: 8 }) is not none
}

test "a spire above the summit needs its match on the other side" {
  expect check(Plan([(30, 70)], [], 5)) is none
  expect check(Plan([(30, 70)], [(20, 66)], 5)) is not none
}

// A plain flood fill, which shares no code with the search or the rope's rule.
fn floods_to_summit(roof: Roof) -> Bool {
  var is_wet = List.filled(481 * 481, false), pending: List<(Int, Int)> = [(0, 0)]
  while pending.pop() is some((x, y)) {
    for across in max(x - 1, 0)..=min(x + 1, 480) {
      for up in max(y - 1, 0)..=min(y + 1, 480) {
        apart = (roof.west.footholds[across].height - roof.east.footholds[up].height).abs()
        if is_wet[across * 481 + up] or apart > roof.slack { continue }
        is_wet[across * 481 + up] = true
        pending.push((across, up))
      }
    }
  }

  is_wet[481 * 481 - 1]
}

test "a roof passes exactly when it has a route" (
  west: List<Height>,
  east: List<Height>,
  slack: Slack,
) {
  plan = plan_of(west, east, slack)
  expect (check(plan) is not none) == floods_to_summit(built(plan))
}
