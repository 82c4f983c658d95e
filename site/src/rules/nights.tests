import ./attempt { Attempt }
import ./climb { Climb }
import ./roof { Roof, summit }
import ./samples { at, built, checked, moat, plain }

expect offered.map(night => night.number) == [1, 2, 3, 4, 5, 6, 7, 8, 9, 10, 11, 12]
expect offered.map(night => Int(night.light)) == [0, 0, 0, 0, 1, 1, 1, 1, 2, 2, 2, 2]
expect has_route(plain) and not has_route(moat)

// Whether the summit can be reached with neither climber ever going back.
fn has_forward_route(roof: Roof) -> Bool {
  var below = List.filled_by(481, across => across == 0)
  for up in 0..=480 {
    var row = List<Bool>()
    for across in 0..=480 {
      is_next = below[across] or (across > 0 and (below[across - 1] or row[across - 1]))
      row.push(is_next and roof.is_safe(at(across, up)))
    }

    below = row
  }

  below[480]
}

test "every night forces a retreat" {
  expect has_forward_route(built(plain))
  expect offered.filter(night => has_forward_route(built(night.plan))).is_empty()
}

test "a shaky hand can earn three stars on every night" {
  for night in offered {
    roof = checked(night.plan)
    var attempt = Attempt(roof)
    for i in 0..roof.route.size by 5 {
      point = roof.route[i]
      attempt.pull_toward(point.shifted(i % 13 - 6, i % 11 - 5) else point)
    }

    expect (night.number, attempt.stars()) == (night.number, 3)
  }
}

test "on every night, the last 12 steps are direct, so finishing a line gives no maze away" {
  for night in offered {
    roof = checked(night.plan)
    var arrived = Climb(roof)
    for point in roof.route[1..roof.route.size - 1] { expect arrived.step(point) }
    for across in 468..=480 {
      for up in 468..=480 {
        if not roof.roof.is_safe(at(across, up)) { continue }
        var climb = copy arrived
        climb.slide_toward(at(across, up))
        expect climb.tip() == at(across, up)
        climb.slide_toward(summit)
        expect climb.is_over()
      }
    }
  }
}
