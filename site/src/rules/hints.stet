// What the owl shows.
import ./climb { Climb }
import ./locks { are_all_open, is_open }
import ./roof { Goal, Point }
import ./search { sure_way }

const hint_steps = 160

// The hint begins at the pen, takes at least one step, and is the first part of a route to the
// goal. A route may wander, so this doesn't say that the hint ends any nearer.
spec fn begins_route(climb: Climb, goal: Goal, hint: [Point]) -> Bool {
  1 < hint.size <= 161 and any whole: List<Point> {
    climb.checked.roof.is_route(climb.tip(), goal, whole) and hint.is_prefix_of(whole)
  }
}

// A hint begins a route to a lock that's shut, or to the balloon if none is.
pub spec fn is_hint(climb: Climb, hint: [Point]) -> Bool {
  if are_all_open(climb.locks(), climb.line) {
    begins_route(climb, :balloon, hint)
  } else {
    any lock in climb.locks() {
      not is_open(lock, climb.line) and begins_route(climb, :lock(lock), hint)
    }
  }
}

pub fn hint_for(climb: Climb) -> List<Point> {
  require not climb.is_over()
  claim is_hint(climb, result)

  (roof, tip) = (climb.roof(), climb.tip())
  shut = climb.locks().filter(lock => not is_open(lock, climb.line))
  if shut.is_empty() { return first_part(sure_way(roof, tip, :balloon)) }

  // Of equally short ways, min_by takes the first, which is to the lowest lock.
  ways = shut.map(lock => (lock, sure_way(roof, tip, :lock(lock), manner: :shortest)))
  (lock, shortest) = ways.min_by(it => it.1.size) else panic("no lock is shut")
  gentle = first_part(sure_way(roof, tip, :lock(lock)))

  // The gentle way may go the long way round, and another lock could then call the player back for
  // ever. So it's shown only if it ends nearer than it began.
  rest = sure_way(roof, gentle[gentle.size - 1], :lock(lock), manner: :shortest)
  if rest.size < shortest.size { gentle } else { first_part(shortest) }
}

fn first_part(whole: [Point]) -> List<Point> { whole[..min(whole.size, hint_steps + 1)] }
