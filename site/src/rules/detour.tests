import random
import ./attempt { Attempt }
import ./nights
import ./plan { Plan }
import ./roof { summit }
import ./samples { at, checked, plan_of_night }

// The fewest allowed steps that come within 4 of the target, if that's at most 20.
fn fewest_steps(roof: Roof, from: Point, target: Point) -> Int? {
  var reached = Set.of([from]), newest: List<Point> = [from]
  for steps in 0..=20 {
    if newest.any(it => (it.across - target.across).abs() <= 4 and (it.up - target.up).abs() <= 4) {
      return steps
    }

    for point in replace(edit newest, []) {
      for i in 0..9 {
        next = point.shifted(i % 3 - 1, i / 3 - 1) else continue
        if roof.is_safe(next) and reached.add(next) { newest.push(next) }
      }
    }
  }

  none
}

// Pulls, and compares the line and the tugs with the rule.
fn expect_fair_pull(edit attempt: Attempt, target: Point) {
  var model = copy attempt.climb, tugs = copy attempt.tugs
  model.draw_toward(target)
  if model.tip().steps_to(target) <= 40 { model.slide_toward(target) }
  steps = fewest_steps(model.roof(), model.tip(), target) else 0

  attempt.pull_toward(target)
  if steps > 0 {
    // Of several ways that are as short, any will do.
    expect attempt.climb.line.size >= model.line.size + steps
    for point in attempt.climb.line[model.line.size..][..steps] { _ = model.step(point) }
    expect model.tip().steps_to(target) <= 4
    model.slide_toward(target)
  }

  is_new_place = not (tugs.last() is some(last) and last.steps_to(model.tip()) <= 36)
  if model.tip().steps_to(target) > 14 and is_new_place { tugs.push(model.tip()) }
  expect attempt.climb.line == model.line and attempt.tugs == tugs
}

test "all along a night's route, a pull goes round just when it should, by the fewest steps" (
  seed: u32,
) {
  set_time_limit(120s)
  var rng = random.new(seed)
  roof = checked(nights.offered[rng.below(nights.offered.size)].plan)
  var guided = Attempt(roof)
  for i, point in roof.route {
    // Any nearer, and a pull could begin the finish.
    if point.steps_to(summit) < 100 { break }
    guided.pull_toward(point)
    if i % 8 != 0 { continue }

    var strayed = copy guided
    for _ in 0..3 {
      target = strayed.climb.tip().shifted(rng.below(57) - 28, rng.below(57) - 28) else continue
      expect_fair_pull(edit strayed, target)
    }
  }
}

test "the way round a corner opens a lock that it passes, and Undo shuts it" {
  var attempt = Attempt(checked(Plan { ..plan_of_night(13), locks: [at(258, 302)] }))
  for target in [at(240, 250), at(259, 290)] { attempt.pull_toward(target) }
  attempt.begin_stroke()
  attempt.pull_toward(at(238, 311))
  expect attempt.climb.opened() == [true]
  attempt.undo()
  expect attempt.climb.tip() == at(259, 290) and attempt.climb.opened() == [false]
}

test "the way round a corner begins the finish, though an arrow key never goes round" {
  // Pip's last gutter is at step 452, and to let him into it, Bruno has to be back at step 456.
  var attempt = Attempt(checked(Plan([(48, 60), (49, 55)], [], 2)))
  for target in [at(424, 470), at(446, 460)] { attempt.pull_toward(target) }
  for _ in 0..30 { attempt.nudge((1, 1)) }
  expect attempt.climb.tip().across < 452 and attempt.climb.tip().up > 456
  attempt.pull_toward(at(468, 470))
  expect attempt.stars() == 3 and attempt.tugs.is_empty()
}
