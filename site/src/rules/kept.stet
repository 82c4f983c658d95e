// An unfinished attempt as text, for the browser to keep until the player comes back.
import json { Json }
import ./attempt { Attempt }
import ./climb { Climb }
import ./plan { Plan }
import ./roof { Point }
import ./route { CheckedRoof }

// The plan says which roof the line was drawn on. The tugs and the hint go with the line, or a
// reload would win back their stars.
data Kept { plan: Plan, steps: Text, tugs: List<Point>, hint: List<Point> }
Kept is Json { is_saved = true }

pub fn encode(attempt: Attempt) -> Text {
  json.encode(Kept {
    plan: attempt.climb.checked.plan,
    steps: digits(attempt.climb.line),
    tugs: attempt.tugs,
    hint: attempt.hint,
  })
}

// Anyone can write the text, so each step is taken again, by the rope's rule.
pub fn decode(text: Str, checked: CheckedRoof) -> Attempt? {
  kept = try json.try_decode<Kept>(text)
  if kept.plan != checked.plan { return none }

  var climb = Climb(checked)
  for digit in kept.steps.bytes {
    if not climb.step(try follow(climb.tip(), digit)) { return none }
  }

  if climb.is_over() { none } else { Attempt.resume(climb, kept.tugs, kept.hint) }
}

// A step is one digit, which lies that way from 5 on a numeric keypad. So 6 is right, and 8 is up.
fn digits(line: [Point]) -> Text {
  var steps = ""
  for i in 1..line.size {
    (across, up) = (line[i].across - line[i - 1].across, line[i].up - line[i - 1].up)
    steps.push(u8(Int('5') + across + 3 * up))
  }

  steps
}

fn follow(from: Point, digit: u8) -> Point? {
  if digit is not '1'..='9' { return none }
  key = Int(digit - '1')
  from.shifted(key % 3 - 1, key / 3 - 1)
}
