import ./locks { Locks }
import ./plan { Height, Slack }
import ./samples { at, built, bump, checked, moat, plain, plan_of, plan_of_night }

test "two equal sides are climbed along the diagonal" {
  route = checked(plain).route
  expect route.size == 481 and route.all(point => point.across == point.up)
}

test "a bump on one side sends the other climber back" {
  route = checked(bump).route
  expect any i in 1..route.size { route[i].up < route[i - 1].up }
}

test "a gutter is refused until the rope is long enough" {
  expect check(moat) is :refused(:no_way_over)
  expect check(Plan { ..moat, slack: 7 }) is :refused(:no_way_over)
  expect check(Plan { ..moat, slack: 8 }) is :offered(_)
}

test "a spire above the summit needs its match on the other side" {
  expect check(Plan([(30, 70)], [], 5)) is :refused(:no_way_over)
  expect check(Plan([(30, 70)], [(20, 66)], 5)) is :offered(_)
}

// A plain flood fill, which shares no code with the search or the rope's rule.
fn flood(roof: Roof) -> List<Bool> {
  var is_wet = List.filled(481 * 481, false), pending: List<(Int, Int)> = [(0, 0)]
  while pending.pop() is some((x, y)) {
    for across in max(x - 1, 0)..=min(x + 1, 480) {
      for up in max(y - 1, 0)..=min(y + 1, 480) {
        apart = (roof.west.footholds[across].height - roof.east.footholds[up].height).abs()
        if is_wet[across * 481 + up] or apart > roof.slack { continue }
        is_wet[across * 481 + up] = true
        pending.push((across, up))
      }
    }
  }

  is_wet
}

test "a roof passes exactly when it has a route" (
  west: List<Height>,
  east: List<Height>,
  slack: Slack,
) {
  plan = plan_of(west, east, slack)
  expect (check(plan) is :offered(_)) == flood(built(plan))[481 * 481 - 1]
}

fn refusal_of(plan: Plan) -> Refusal? {
  if check(plan) is :refused(refusal) { refusal } else { none }
}

test "a lock is in reach if a line can come within 8 steps of it, though it's unsafe itself" {
  expect refusal_of(Plan { ..plain, locks: [at(200, 256)] }) is none
  expect refusal_of(Plan { ..plain, locks: [at(200, 257)] }) == some(:out_of_reach(1))
}

test "a refusal names the lowest lock that's out of reach, unless the balloon is too" {
  locks: Locks = [at(5, 5), at(0, 480), at(480, 0)]
  expect refusal_of(Plan { ..plain, locks }) == some(:out_of_reach(2))
  expect refusal_of(Plan { ..moat, locks }) == some(:no_way_over)
}

test "a safe point on an island is out of reach" {
  roof = plan_of_night(16)
  expect built(roof).is_safe(at(320, 374))
  expect refusal_of(Plan { ..roof, locks: [at(115, 432), at(320, 374)] }) == some(:out_of_reach(2))
}

test "the route goes back for a lock, but not for one that it opened in passing" {
  line = checked(Plan { ..plain, locks: [at(300, 300), at(100, 100)] }).route
  expect line == checked(plain).route
  detour = checked(Plan { ..plain, locks: [at(300, 300), at(100, 140)] }).route
  expect detour.size > 800 and detour.any(point => point.steps_to(at(100, 140)) == 8)
}

test "a roof with locks passes exactly when a flood from the start wets the summit and each lock" (
  west: List<Height>,
  east: List<Height>,
  slack: Slack,
  locks: Locks,
) {
  // Few generated roofs have a route, so each is also tried with two equal sides.
  plan = Plan { ..plan_of(west, each(copy east, copy west), slack), locks }
  is_wet = flood(built(plan))
  dry = locks.find_where(lock => {
    not any across in max(lock.across - 8, 0)..=min(lock.across + 8, 480) {
      any up in max(lock.up - 8, 0)..=min(lock.up + 8, 480) { is_wet[across * 481 + up] }
    }
  })

  expected: Refusal? = if is_wet[481 * 481 - 1] {
    dry.map(i => Refusal.out_of_reach(i + 1))
  } else {
    :no_way_over
  }

  expect refusal_of(plan) == expected
}
