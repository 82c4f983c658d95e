import ./plan { Corner, Plan }
import ./samples { at, bump, checked, plain }

test "the pen slides for a near pointer, and stops dead for a far one" {
  var near = Attempt(checked(plain)), far = Attempt(checked(plain))
  near.pull_toward(at(80, 0))
  far.pull_toward(at(81, 0))
  expect near.climb.tip() == at(60, 20) and far.climb.tip() == at(40, 0)
}

test "Undo takes back a whole stroke, and skips one that drew nothing" {
  var attempt = Attempt(checked(plain))
  attempt.pull_toward(at(10, 10))
  attempt.begin_stroke()
  attempt.pull_toward(at(20, 20))
  attempt.pull_toward(at(30, 30))
  attempt.begin_stroke()
  attempt.pull_toward(at(30, 30))
  attempt.undo()
  expect attempt.climb.tip() == at(10, 10)
  attempt.redo()
  expect attempt.climb.tip() == at(30, 30)
}

test "neither Undo nor Redo gives the owl's star back" {
  var attempt = Attempt(checked(plain))
  attempt.pull_toward(at(10, 10))
  attempt.ask_owl()
  hint = copy attempt.hint
  attempt.undo()
  attempt.redo()
  attempt.undo()
  expect attempt.climb.tip() == start and attempt.hint == hint
  attempt.pull_toward(summit)
  expect attempt.stars() == 2
}

type Stroke = pull(List<Point>) | undo | redo

test "Undo and Redo agree with a plain list of lines" (strokes: List<Stroke>) {
  var attempt = Attempt(checked(bump))
  var lines: List<List<Point>> = [[start]], current = 0
  for stroke in strokes {
    match stroke {
      :pull(targets) => {
        attempt.begin_stroke()
        for target in targets { attempt.pull_toward(target) }
        if attempt.climb.line != lines[current] {
          current += 1
          lines.truncate(current)
          lines.push(attempt.climb.line)
        }
      }
      :undo => {
        attempt.undo()
        if current > 0 and lines[current].last() != summit { current -= 1 }
      }
      :redo => {
        attempt.redo()
        current = min(current + 1, lines.size - 1)
      }
    }

    expect attempt.climb.line == lines[current] and attempt.can_redo() == (current < lines.size - 1)
  }
}

test "the climbers go round a detour in order, though the line crosses itself" {
  var attempt = Attempt(checked(plain)), shown: List<Point> = [start]
  for target in [at(20, 20), at(20, 5), at(5, 20)] { attempt.pull_toward(target) }
  for _ in 0..100 {
    attempt.act(0.002)
    if shown.last() != attempt.pose().point { shown.push(attempt.pose().point) }
  }

  expect shown == attempt.climb.line and not attempt.is_acting()
}

test "Undo reaches back 200 strokes" {
  var attempt = Attempt(checked(plain))
  for i in 1..=205 {
    attempt.begin_stroke()
    attempt.pull_toward(at(i, i))
  }

  while attempt.can_undo() { attempt.undo() }
  expect attempt.climb.tip() == at(5, 5)
}

test "a line that comes near the summit is finished, and can't be undone" {
  var attempt = Attempt(checked(plain))
  attempt.pull_toward(at(467, 470))
  expect not attempt.is_over()
  attempt.pull_toward(at(468, 470))
  attempt.undo()
  expect attempt.is_over()
}

test "a line that sweeps past the balloon is finished too" {
  (aside, is_finished) = each((24, true), (26, false))
  var attempt = Attempt(checked(plain))
  attempt.pull_toward(at(480 - aside, 480))
  attempt.pull_toward(at(480, 480 - aside))
  expect attempt.is_over() == is_finished
}

test "a line is finished near the summit even if a last dip sends one climber back" {
  // Both sides zigzag, so a step is nearly 2 ft. Only the west dips again, just short of the
  // summit.
  zigzag =
    List.filled_by(10, i => Corner { inward: i + 1, height: if i % 2 == 0 { 70 } else { -8 } })
  dip = [
    Corner { inward: 48, height: each(58, 60, 62) },
    Corner { inward: 49, height: each(48..=54) },
  ]
  roof = checked(Plan {
    west: zigzag + dip,
    east: zigzag + [Corner { inward: 49, height: 45 }],
    slack: 2,
  })

  var attempt = Attempt(roof)
  for point in roof.route {
    attempt.pull_toward(point)
    if point.steps_to(summit) <= 12 { break }
  }

  expect attempt.is_over()
}

test "brushing the edge isn't a tug, and leaning on one place is only one" {
  var attempt = Attempt(checked(plain))
  attempt.pull_toward(at(68, 0))
  expect attempt.climb.tip() == at(54, 14) and attempt.tugs.is_empty()
  for _ in 0..5 { attempt.pull_toward(at(300, 14)) }
  expect attempt.tugs == [at(54, 14)]
}

test "a pull tugs at 15 steps past an edge, and not at 14" {
  // The pen slides to (54, 14) for the first, and to (55, 15) for the second.
  (target, tugs) = each((68, 0), (70, 1))
  var attempt = Attempt(checked(plain))
  attempt.pull_toward(at(target, 0))
  expect attempt.tugs.size == tugs
}

test "a tug is counted again at 37 steps from the last, and not at 36" {
  (apart, tugs) = each((36, 1), (37, 2))
  var attempt = Attempt(checked(plain))
  attempt.pull_toward(at(300, 0))
  attempt.pull_toward(at(40 + apart, apart))
  attempt.pull_toward(at(300, apart))
  expect attempt.climb.tip() == at(40 + apart, apart) and attempt.tugs.size == tugs
}

test "a held key tugs at its 45th refused step in a row" {
  var attempt = Attempt(checked(plain))
  for _ in 0..40 + 44 { attempt.nudge((1, 0)) }
  attempt.nudge((0, 1))
  for _ in 0..1 + 44 { attempt.nudge((1, 0)) }
  expect attempt.tugs.is_empty()
  attempt.nudge((1, 0))
  expect attempt.tugs == [at(41, 1)]
}

test "one tap isn't a tug, though a key was held against another edge earlier" {
  var attempt = Attempt(checked(plain))
  for _ in 0..100 { attempt.nudge((1, 0)) }
  attempt.begin_stroke()
  attempt.pull_toward(at(140, 100))
  attempt.begin_stroke()
  attempt.nudge((1, 0))
  expect attempt.tugs == [at(40, 0)]
}

test "the owl shows 160 steps, and doesn't give the whole maze away" {
  var attempt = Attempt(checked(plain))
  attempt.ask_owl()
  expect attempt.hint == List.filled_by(161, i => at(i, i))
}

test "the owl leads to the summit from wherever a player has wandered" (targets: List<Point>) {
  set_time_limit(120s)
  var attempt = Attempt(checked(bump))
  for target in targets { attempt.pull_toward(target) }
  tugs = attempt.tugs.size
  for _ in 0..8 {
    attempt.ask_owl()
    for point in copy attempt.hint { attempt.pull_toward(point) }
  }

  expect attempt.is_over() and attempt.tugs.size == tugs
}

test "a key that leans on a second edge tugs again, though a pointer took the pen there" {
  var attempt = Attempt(checked(plain))
  for _ in 0..100 { attempt.nudge((1, 0)) }
  attempt.pull_toward(at(140, 100))
  for _ in 0..100 { attempt.nudge((1, 0)) }
  expect attempt.tugs == [at(40, 0), at(140, 100)]
}

test "it's the third tug that costs a star" {
  (tugs, stars) = each((2, 3), (3, 2))
  var attempt = Attempt(checked(plain))
  for i in 1..=tugs {
    attempt.pull_toward(at(i * 100, i * 100))
    attempt.pull_toward(at(480, i * 100))
  }

  attempt.pull_toward(summit)
  expect attempt.tugs.size == tugs and attempt.stars() == stars
}
