import ./samples { at, built, bump, plain }

test "across moves the west climber, and up moves the east one" {
  (west, east) = built(bump).positions(at(162, 240))
  expect west == Spot { inward: 9000, height: 40_000 }
  expect east == Spot { inward: 25_000, height: 30_000 }
  expect built(bump).gap(at(162, 240)) == 10_000
}

test "the rope allows exactly its slack, either way" {
  roof = built(plain)
  expect roof.allows_step(at(39, 0), at(40, 0)) and not roof.allows_step(at(40, 0), at(41, 0))
  expect roof.allows_step(at(0, 39), at(0, 40)) and not roof.allows_step(at(0, 40), at(0, 41))
}

test "a leap is refused, even between safe points" {
  expect not built(plain).allows_step(at(0, 0), at(2, 2))
}

test "a side can't be short, or have two footholds in one place" {
  expect Side.from([Spot { inward: 0, height: 0 }]) is none
  expect Side.from(List.filled_by(481, i => Spot { inward: min(i, 479), height: 0 })) is none
}
