import ./attempt { Attempt }
import ./climb { Climb }
import ./link
import ./roof { Roof, start, summit }
import ./samples { at, built, checked, moat, plain }

expect offered.map(night => night.number) == List.filled_by(16, i => i + 1)
expect offered.map(night => Int(night.light)) == [0, 0, 0, 0, 1, 1, 1, 1, 2, 2, 2, 2, 0, 0, 1, 2]
expect has_route(plain) and not has_route(moat)

test "only the last four nights have locks, and these are their roofs" {
  expect offered[..12].all(night => night.plan.locks.is_empty())
  expect offered[12..].map(
    night => "{link.encode(night.plan)} {link.encode_locks(night.plan.locks)}"
  )
    == [
      "6_14x44.28x12_17x42.31x14 166x414",
      "6_12x50.23x8.32x36.39x20_10x34.19x18.28x52.38x6 371x52.135x452",
      "5_10x36.19x10.30x54.39x28_11x52.22x26.30x38.38x8 105x190.385x283",
      "5_9x46.20x0.31x34.39x16_12x32.23x14.34x48.41x30 115x432.320x258.368x58",
    ]
}

// Whether a line can open this lock and reach the summit, with neither climber ever going back.
fn has_forward_route(roof: Roof, lock: Point) -> Bool {
  // A point has 0 if no such line gets there, 2 if one does with the lock open, and otherwise 1.
  var below = List.filled_by(481, across => Int(across == 0))
  for up in 0..=480 {
    var row = List<Int>()
    for across in 0..=480 {
      best =
        max(below[across], if across > 0 { max(below[across - 1], row[across - 1]) } else { 0 })
      is_reached = best > 0 and roof.is_safe(at(across, up))
      row.push(
        if not is_reached { 0 } else if at(across, up).steps_to(lock) <= 8 { 2 } else { best }
      )
    }

    below = row
  }

  below[480] == 2
}

test "every night forces a retreat, for the summit or for a lock" {
  expect has_forward_route(built(plain), start) and has_forward_route(built(plain), at(200, 240))
  for night in offered {
    roof = built(night.plan)
    is_forced = not has_forward_route(roof, start)
      or night.plan.locks.any(lock => not has_forward_route(roof, lock))
    expect (night.number, is_forced) == (night.number, true)
  }
}

test "a shaky hand can earn three stars on every night" {
  for night in offered {
    roof = checked(night.plan)
    var attempt = Attempt(roof)
    for i in 0..roof.route.size by 5 {
      // The route only touches the edge of a lock's reach, and a player aims for the padlock.
      point =
        night.plan.locks.first_where(lock => lock.steps_to(roof.route[i]) <= 12) else roof.route[i]
      attempt.pull_toward(point.shifted(i % 13 - 6, i % 11 - 5) else point)
    }

    expect (night.number, attempt.stars()) == (night.number, 3)
  }
}

test "on every night, the last 12 steps are direct, so finishing a line gives no maze away" {
  for night in offered {
    roof = checked(night.plan)
    var arrived = Climb(roof)
    for point in roof.route[1..roof.route.size - 1] { expect arrived.step(point) }
    for across in 468..=480 {
      for up in 468..=480 {
        if not roof.roof.is_safe(at(across, up)) { continue }
        var climb = copy arrived
        climb.slide_toward(at(across, up))
        expect climb.tip() == at(across, up)
        climb.slide_toward(summit)
        expect climb.is_over()
      }
    }
  }
}

test "on each night with locks, following the owl's hints to their ends escapes with two stars" {
  set_time_limit(120s)
  var attempt = Attempt(checked(offered[each(12..16)].plan))
  for _ in 0..30 {
    attempt.ask_owl()
    for point in copy attempt.hint { attempt.pull_toward(point) }
  }

  expect attempt.stars() == 2 and attempt.tugs.is_empty()
}
