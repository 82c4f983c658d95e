import ./attempt { Attempt }
import ./roof { Progress, start }
import ./samples { at, chained }

test "a lock opens from 8 steps away on both axes, and not from 9 on either" {
  (across, up) = (each(-9, -8, 0, 8, 9), each(-9, -8, 0, 8, 9))
  expect is_open(at(200, 200), [start, at(200 + across, 200 + up), start])
    == (across.abs() < 9 and up.abs() < 9)
}

test "while a lock is shut, the line can visit the summit, leave it, tug and be undone" {
  var attempt = Attempt(chained([at(200, 217)]))
  attempt.pull_toward(summit)
  expect attempt.climb.tip() == summit and not attempt.is_over() and attempt.stars() == 0
  attempt.nudge((-1, 0))
  expect attempt.climb.tip() == at(479, 480)
  attempt.undo()
  expect attempt.climb.line == [start]
  attempt.redo()
  attempt.pull_toward(at(0, 480))
  expect attempt.tugs == [at(440, 480)]
  for target in [at(200, 217), summit] { attempt.pull_toward(target) }
  expect attempt.stars() == 3
}

test "a lock can be opened in passing, or by standing at the start" {
  var attempt = Attempt(chained([at(200, 216), at(8, 8)]))
  attempt.pull_toward(summit)
  expect attempt.stars() == 3
}

test "the finish counts from the point that opens the last lock, by a pull or by keys" {
  var attempt = Attempt(chained([at(460, 480)]))
  attempt.pull_toward(summit)
  if each(false, true) {
    attempt.pull_toward(at(450, 480))
  } else {
    for _ in 0..12 { attempt.nudge((-1, 0)) }
  }

  expect attempt.climb.line[480..] == List.filled_by(25, i => at(468 + (12 - i).abs(), 480))
  expect attempt.stars() == 3 and attempt.tugs.is_empty()
}

test "being near the balloon just before the last lock opens doesn't finish the line" {
  var attempt = Attempt(chained([at(459, 480)]))
  for target in [summit, at(450, 480)] { attempt.pull_toward(target) }
  expect attempt.climb.tip() == at(450, 480) and not attempt.is_over()
  attempt.pull_toward(at(468, 480))
  expect attempt.is_over()
}

// The last 40 steps of each side, which on a plain roof are all safe together.
type Near = Progress where it >= 440
type Move = pull(Near, Near) | undo | redo

test "a line ends just when it has been near the balloon with every lock open" (
  places: List<(Near, Near)>,
  moves: List<Move>,
) {
  locks = places[..min(places.size, 3)].map(((across, up)) => at(across, up))
  var attempt = Attempt(chained(locks))
  for move in moves {
    attempt.begin_stroke()
    match move {
      :pull(across, up) => attempt.pull_toward(at(across, up))
      :undo => attempt.undo()
      :redo => attempt.redo()
    }

    var shut = copy locks, has_arrived = false
    for point in attempt.climb.line {
      shut.retain(lock => (lock.across - point.across).abs() > 8 or (lock.up - point.up).abs() > 8)
      if shut.is_empty() and point.across >= 468 and point.up >= 468 { has_arrived = true }
    }

    expect attempt.is_over() == has_arrived and (attempt.stars() > 0) == has_arrived
  }
}
