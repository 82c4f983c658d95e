import ./rules/roof { Point, directions }
import ./rules/samples { at, chained, checked, plain }

type Direction = Int where 0 <= it < 8
type LegLength = Int where 1 <= it <= 12

fn caption_after(targets: [Point]) -> Text {
  var attempt = Attempt(checked(plain))
  for target in targets { attempt.pull_toward(target) }
  attempt.act(9.0)
  describe(attempt, :dark)
}

test "a climber is said to wait just when the last 10 steps acted out didn't move them" (
  legs: List<(Direction, LegLength)>,
) {
  var attempt = Attempt(checked(plain)), acted: List<Point> = [start]
  for (direction, length) in legs {
    for _ in 0..length { attempt.nudge(directions[direction]) }
  }

  // The whole line is drawn first, so a caption that followed the pen would be wrong. The chase
  // is faster on a longer line, so that takes shorter frames to see every step.
  while attempt.is_acting() {
    attempt.act(0.1 / F64(attempt.climb.line.size + 50))
    here = attempt.pose().point
    if acted.last() == here { continue }
    acted.push(here)

    recent = acted[max(acted.size - 11, 0)..]
    is_free = here != start and here != summit and not attempt.climb.roof().is_taut(here)
    caption = describe(attempt, :dark)
    expect caption.ends_with("while Pip waits.")
      == (is_free and recent.all(it => it.across == here.across))
    expect caption.ends_with("while Bruno waits.")
      == (is_free and recent.all(it => it.up == here.up))
  }

  expect acted == attempt.climb.line
}

test "it takes 10 steps alone, or all of them if there are fewer" {
  expect caption_after([at(50, 50), at(59, 50)]) == "On they go, together."
  expect caption_after([at(50, 50), at(60, 50)]) == "Pip goes on, while Bruno waits."
  expect caption_after([at(0, 1)]) == "Bruno goes on, while Pip waits."

  // Bruno ends where he was, but he did move.
  expect caption_after([at(50, 50), at(70, 50), at(70, 51), at(70, 50), at(72, 50)])
    == "On they go, together."
}

test "a lone climber goes the way that they face, whichever way the other last went" {
  expect caption_after([at(50, 50), at(50, 40), at(60, 40)]) == "Pip goes on, while Bruno waits."
  expect caption_after([at(20, 0), at(18, 0)]) == "Pip goes on, while Bruno waits."
  expect caption_after([at(20, 0), at(16, 0)]) == "Pip goes back, while Bruno waits."
}

test "the start, the summit and a taut rope come before who is waiting" {
  expect caption_after([at(20, 0), start]).starts_with("The path is hidden.")
  expect caption_after([at(460, 480), summit]).starts_with("They tumbled into the basket")
  expect caption_after([at(40, 0)]).starts_with("The rope is taut!")
}

test "the balloon is still chained at a first visit, though the finished line opens the lock later" {
  var attempt = Attempt(chained([at(460, 480)])), captions = List<Text>()
  for target in [summit, at(450, 480)] { attempt.pull_toward(target) }
  expect attempt.is_over()
  attempt.replay()
  while attempt.is_acting() {
    attempt.act(1.0 / 190.0)
    if attempt.pose().point == summit { captions.push(describe(attempt, :moon)) }
  }

  expect captions
    == ["The balloon is still chained.", "They tumbled into the basket, and cut the line."]
}
