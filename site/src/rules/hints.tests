import ./inventing
import ./link
import ./plan { Plan }
import ./roof { Roof, summit }
import ./route { CheckedRoof }
import ./samples { at, built, bump, chained, checked }

// A climb whose pen has gone to exactly this point, by the middle of the safe region.
fn climb_to(roof: CheckedRoof, target: Point) -> Climb {
  var climb = Climb(roof)
  for point in sure_way(roof.roof, climb.tip(), :lock(target)) { climb.draw_toward(point) }
  climb.slide_toward(target)
  climb
}

// The fewest steps that would open a lock, by a plain flood that shares no code with the search.
fn steps_to_open(roof: Roof, from: Point, lock: Point) -> Int {
  var seen = List.filled(481 * 481, false), edge: List<(Int, Int)> = [(from.across, from.up)]
  var steps = 0
  while not edge.any(((x, y)) => (x - lock.across).abs() <= 8 and (y - lock.up).abs() <= 8) {
    var next = List<(Int, Int)>()
    for (x, y) in edge {
      for across in max(x - 1, 0)..=min(x + 1, 480) {
        for up in max(y - 1, 0)..=min(y + 1, 480) {
          apart = (roof.west.footholds[across].height - roof.east.footholds[up].height).abs()
          if seen[across * 481 + up] or apart > roof.slack { continue }
          seen[across * 481 + up] = true
          next.push((across, up))
        }
      }
    }

    if next.is_empty() { panic("the lock is out of reach") }
    edge = next
    steps += 1
  }

  steps
}

test "in a tie the owl leads to the lower lock, and one step breaks the tie" {
  (high, low) = (at(400, 425), at(175, 200))
  for (locks, pen, goal) in [
    ([high, low], 300, high),
    ([low, high], 300, low),
    ([high, low], 299, low),
  ] {
    var climb = Climb(chained(locks))
    climb.draw_toward(at(pen, pen))
    hint = hint_for(climb)
    expect hint[0] == at(pen, pen) and hint[hint.size - 1].steps_to(goal) == 8
  }
}

test "the owl leads away from a chained balloon, and back once the lock is open" {
  var climb = Climb(chained([at(380, 400)]))
  climb.draw_toward(summit)
  for point in hint_for(climb) { climb.draw_toward(point) }
  expect climb.tip().steps_to(at(380, 400)) == 8 and hint_for(climb).last() == summit
}

test "a hint brings the lock that the fewest steps would open nearer" (
  seed: u8,
  pen: u16,
  places: (u16, u16, u16),
) {
  set_time_limit(120s)
  plan = inventing.invent(seed)
  route = checked(plan).route
  locks = [places.0, places.1, places.2].map(it => route[Int(it) * 97 % route.size])
  var climb = Climb(checked(Plan { ..plan, locks }))
  for point in route[..Int(pen) % route.size] { climb.draw_toward(point) }

  roof = climb.roof()
  shut = locks.filter(lock => climb.line.all(point => point.steps_to(lock) > 8))
  steps = shut.map(lock => steps_to_open(roof, climb.tip(), lock))
  hint = hint_for(climb)
  expect hint.first() == climb.tip() and hint.size <= 161
  if steps.min() is some(fewest) {
    lock = shut[steps.find(fewest) else panic("the least is missing")]
    expect sure_way(roof, climb.tip(), :lock(lock), manner: :shortest).size == fewest + 1
    expect steps_to_open(roof, hint[hint.size - 1], lock) < fewest
  }
}

test "the owl counts the steps round the maze, and not across the chart" {
  // Lock 1 is 150 steps to the right of the pen, but the way there goes over Pip's peak.
  (pen, ahead, behind) = (at(100, 198), at(250, 148), at(15, 30))
  var climb = Climb(checked(Plan { ..bump, locks: [ahead, behind] }))
  for target in [at(30, 20), pen] { climb.draw_toward(target) }
  expect climb.tip() == pen and pen.steps_to(ahead) < pen.steps_to(behind)
  expect hint_for(climb).last() is some(end) and end.steps_to(behind) == 8
}

test "where the gentle way starts by leading further off, the owl shows the shortest" {
  plan = link.decode(
    "9_5x18.11x18.16x18.22x36.27x0.33x9.38x9.44x27_7x27.14x36.21x18.28x45.35x9.42x36"
  ) else panic("the link is torn")
  (roof, pen, lock) = (built(plan), at(83, 65), at(387, 401))
  climb = climb_to(checked(Plan { ..plan, locks: [lock] }), pen)
  expect climb.tip() == pen and steps_to_open(roof, pen, lock) == 397
  expect steps_to_open(roof, sure_way(roof, pen, :lock(lock))[160], lock) == 421
  expect steps_to_open(roof, hint_for(climb)[160], lock) == 397 - 160
}
