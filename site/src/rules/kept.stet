// An unfinished attempt as text, for the browser to keep until the player comes back.
import json { Json }
import ./attempt { Attempt }
import ./climb { Climb }
import ./plan { Plan }
import ./roof { Point }
import ./route { CheckedRoof }

// The plan says which roof the line was drawn on. The tugs and the hint go with the line, or a
// reload would win back their stars.
data Kept { plan: Plan, steps: Text, tugs: List<Point>, hint: List<Point> }
Kept is Json { is_saved = true }

pub fn encode(attempt: Attempt) -> Text {
  json.encode(Kept {
    plan: attempt.climb.checked.plan,
    steps: digits(attempt.climb.line),
    tugs: attempt.tugs,
    hint: attempt.hint,
  })
}

pub fn decode(text: Str, checked: CheckedRoof) -> Attempt? {
  // Whatever the text says, coming back earns nothing, and leaves nothing to act out or undo.
  claim if result is some(attempt) {
    identical(attempt.climb.checked, Frozen.of(checked))
      and attempt.stars() == 0
      and attempt.pose().point == attempt.climb.tip()
      and not (attempt.is_acting() or attempt.can_undo() or attempt.can_redo())
  }

  kept = try json.try_decode<Kept>(text)
  if kept.plan != checked.plan { return none }
  climb = try retrace(kept.steps, checked)
  if climb.is_over() { none } else { Attempt.resume(climb, kept.tugs, kept.hint) }
}

// An unfinished attempt comes back with the same line, step for step, and has won back no star.
pub proof fn comes_back(left: Attempt) {
  require not left.is_over()
  claim if encode(left) returns text and decode(text, left.climb.checked) returns found {
    found is some(back)
      and back.climb.line == left.climb.line
      and back.tugs == left.tugs
      and back.hint == left.hint
  }
}

pub proof fn stays_on_its_roof(left: Attempt, other: CheckedRoof) {
  require other.plan != left.climb.checked.plan
  claim decode(encode(left), other) is none
}

// A step is one digit, which lies that way from 5 on a numeric keypad. So 6 is right, and 8 is up.
fn digits(line: [Point]) -> Text {
  require line.size > 0 and every i in 1..line.size { line[i - 1].steps_to(line[i]) == 1 }
  claim spells(result, line)

  var steps = ""
  for i in 1..line.size {
    (across, up) = (line[i].across - line[i - 1].across, line[i].up - line[i - 1].up)
    steps.push(u8(Int('5') + across + 3 * up))
  }

  steps
}

// Anyone can write the text, so each step is taken again, by the rope's rule.
fn retrace(steps: [u8], checked: CheckedRoof) -> Climb? {
  claim if result is some(climb) { identical(climb.checked, Frozen.of(checked)) }
  claim every drawn: Climb {
    if identical(drawn.checked, Frozen.of(checked)) and spells(steps, drawn.line) {
      result is some(climb) and climb.line == drawn.line
    }
  }

  var climb = Climb(checked)
  for i, digit in steps {
    invariant every drawn: Climb {
      if spells(steps, drawn.line) { climb.line == drawn.line[..=i] }
    }

    if not climb.step(try follow(climb.tip(), digit)) { return none }
  }

  climb
}

spec fn spells(steps: [u8], line: [Point]) -> Bool {
  line.size == steps.size + 1 and every i, digit in steps { follow(line[i], digit) == line[i + 1] }
}

fn follow(from: Point, digit: u8) -> Point? {
  if digit is not '1'..='9' { return none }
  key = Int(digit - '1')
  from.shifted(key % 3 - 1, key / 3 - 1)
}
