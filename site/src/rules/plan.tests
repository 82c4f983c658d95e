import ./samples { built, bump, plan_of }

expect slopes(bump.west).map(slope => slope.last) == [162, 261, 480]

test "every corner has a foothold, and the rest lie on the slopes" (heights: List<Height>) {
  plan = plan_of(heights, [], 5)
  footholds = built(plan).west.footholds
  for slope in slopes(plan.west) {
    expect footholds[slope.last]
      == Spot { inward: slope.to.inward * 1000, height: slope.to.height * 1000 }
    (run, rise) = (slope.to.inward - slope.from.inward, slope.to.height - slope.from.height)
    for spot in footholds[slope.first..slope.last] {
      cross = (spot.inward - slope.from.inward * 1000) * rise
        - (spot.height - slope.from.height * 1000) * run
      expect F64(cross.abs()) / distance(slope.from, slope.to) < 1.5
    }
  }
}

test "the shortest ledge on the most jagged side still builds" {
  var west =
    List.filled_by(11, i => Corner { inward: i + 1, height: if i % 2 == 0 { 70 } else { -8 } })
  west.push(Corner { inward: 12, height: 70 })
  expect Plan { west, east: [], slack: 2 }.build() is not none
}

test "a one-foot slope on a jagged side has its own footholds, so its peak counts" {
  var west =
    List.filled_by(10, i => Corner { inward: i + 1, height: if i % 2 == 0 { 62 } else { -8 } })
  west[1].height = each(-8..20)
  west.extend([Corner { inward: 11, height: 69 }, Corner { inward: 12, height: 70 }])
  expect slopes(west).all(slope => slope.first < slope.last)
  expect built(Plan { west, east: [], slack: 2 }).west.footholds.any(spot => spot.height == 70_000)
}

test "a malformed plan doesn't build" {
  expect Plan([(20, 10), (10, 30)], [], 5).build() is none
  expect Plan([], [(20, 10), (20, 10)], 5).build() is none
  expect Plan([(50, 10)], [], 5).build() is none
  crowded = List.filled_by(13, i => Corner { inward: i + 1, height: i })
  expect Plan { west: crowded, east: [], slack: 5 }.build() is none
}
