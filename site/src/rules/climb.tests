import ./plan { Height, Plan }
import ./roof { summit }
import ./samples { at, bump, checked, plain, plan_of }

test "a line stops at the last point that the rope allows" {
  var climb = Climb(checked(plain))
  climb.draw_toward(at(300, 0))
  expect climb.line == List.filled_by(41, i => at(i, 0))
}

test "a line can't jump a gap to a safe point beyond it" {
  var climb = Climb(checked(bump))
  expect climb.roof().is_safe(summit)
  climb.draw_toward(summit)

  // The west climber gains 40/162 - 1/8 ft with each step, which passes 5 ft at the 42nd.
  expect climb.tip() == at(41, 41)
}

test "a slanting line stays within half a step of straight" {
  var climb = Climb(checked(plain))
  climb.draw_toward(at(90, 60))
  expect climb.tip() == at(90, 60)
  expect climb.line.all(point => (point.up * 3 - point.across * 2).abs() <= 1)
}

test "the pen slides along the edge to the nearest safe point" {
  var climb = Climb(checked(plain))
  climb.slide_toward(at(100, 0))
  expect climb.tip() == at(70, 30)
}

test "a line that has reached the summit goes no further" {
  var climb = Climb(checked(plain))
  climb.draw_toward(summit)
  climb.draw_toward(at(400, 400))
  climb.slide_toward(at(400, 400))
  expect climb.is_over() and climb.line.size == 481
}

test "no scribble parts the climbers" (heights: List<Height>, targets: List<(Point, Bool)>) {
  var climb = Climb(checked(plan_of(heights, heights, 4)))
  for (target, slides) in targets {
    if slides { climb.slide_toward(target) } else { climb.draw_toward(target) }
  }

  for point in climb.line {
    (west, east) = climb.roof().positions(point)
    expect (west.height - east.height).abs() <= 4000
  }
}
