import ./plan { Plan }
import ./roof { start, summit }
import ./samples { at, bump, chained, checked, plain }

// Text as the page writes it for the plain roof, which later versions have to go on reading.
fn text_of(steps: Str) -> Text {
  plan = `{"west":[],"east":[],"slack":5,"locks":[]}`
  "\{\"plan\":{plan},\"steps\":\"{steps}\",\"tugs\":[],\"hint\":[]}"
}

fn reopened(attempt: Attempt) -> Attempt {
  decode(encode(attempt), attempt.climb.checked) else panic("the attempt didn't come back")
}

test "each of the eight directions has its digit" {
  var attempt = Attempt(checked(plain))
  for heading in [(1, 1), (1, 0), (0, 1), (-1, 1), (-1, 0), (0, -1), (1, -1), (-1, -1)] {
    attempt.nudge(heading)
  }

  expect encode(attempt) == text_of("96874231")
  expect reopened(attempt).climb.line
    == [start, at(1, 1), at(2, 1), at(2, 2), at(1, 3), at(0, 3), at(0, 2), at(1, 1), start]
}

type Move = pull(Point) | undo | redo | ask_owl

test "an attempt comes back as it was left, with nothing to act out or undo" (moves: List<Move>) {
  set_time_limit(120s)
  var attempt = Attempt(checked(Plan { ..bump, locks: [at(60, 130)] }))
  for move in moves {
    attempt.begin_stroke()
    match move {
      :pull(target) => attempt.pull_toward(target)
      :undo => attempt.undo()
      :redo => attempt.redo()
      :ask_owl => attempt.ask_owl()
    }
  }

  found = decode(encode(attempt), attempt.climb.checked)
  expect (found is none) == attempt.is_over()
  back = found else return
  expect back.climb.line == attempt.climb.line and back.pose().point == attempt.climb.tip()
  expect back.tugs == attempt.tugs and back.hint == attempt.hint
  expect not back.is_acting() and not back.can_undo() and not back.can_redo()
}

test "coming back doesn't win back the guard's star or the owl's" {
  var attempt = Attempt(checked(plain))
  attempt.ask_owl()
  for i in 1..=3 {
    attempt.pull_toward(at(i * 100, i * 100))
    attempt.pull_toward(at(480, i * 100))
    attempt = reopened(attempt)
  }

  attempt.pull_toward(summit)
  expect attempt.stars() == 1
}

test "a line isn't put on another roof, even one that would allow its steps" {
  expect decode(text_of("999"), checked(plain)) is not none
  for other in [checked(bump), checked(Plan { ..plain, slack: 6 }), chained([at(200, 200)])] {
    expect decode(text_of("999"), other) is none
  }
}

test "a line is refused whole if it breaks the rope, leaves the chart, stands still or escapes" {
  roof = checked(plain)
  expect decode(text_of("6".repeat(40)), roof)?.climb.tip() == at(40, 0)
  for steps in [
    "6".repeat(41),
    "944",
    "95",
    "90",
    "9:",
    "9é",
    "9".repeat(480),
    "9".repeat(480) + "1",
  ] {
    expect decode(text_of(steps), roof) is none
  }
}

test "text that's cut short can't be read" {
  (roof, text) = (checked(plain), text_of("999"))
  for size in 0..text.size { expect decode(text.first_bytes(size), roof) is none }
}
