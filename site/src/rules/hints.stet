// What the owl shows.
import ./climb { Climb }
import ./locks { are_all_open, is_open }
import ./roof { Goal, Point, Roof }
import ./search { Manner }

const hint_steps = 160

// The hint begins at the pen, takes at least one step, and is the first part of a route to the
// goal.
spec fn leads_toward(climb: Climb, goal: Goal, hint: [Point]) -> Bool {
  1 < hint.size <= 161 and any whole: List<Point> {
    climb.checked.roof.is_route(climb.tip(), goal, whole) and hint.is_prefix_of(whole)
  }
}

// A hint leads toward a lock that's shut, or to the balloon if none is.
pub spec fn is_hint(climb: Climb, hint: [Point]) -> Bool {
  if are_all_open(climb.locks(), climb.line) {
    leads_toward(climb, :balloon, hint)
  } else {
    any lock in climb.locks() {
      not is_open(lock, climb.line) and leads_toward(climb, :lock(lock), hint)
    }
  }
}

pub fn hint_for(climb: Climb) -> List<Point> {
  require not climb.is_over()
  claim is_hint(climb, result)

  (roof, tip) = (climb.roof(), climb.tip())
  shut = climb.locks().filter(lock => not is_open(lock, climb.line))
  if shut.is_empty() { return first_part(way(roof, tip, :balloon)) }

  // Of equally short ways, min_by takes the first, which is to the lowest lock.
  ways = shut.map(lock => (lock, way(roof, tip, :lock(lock), manner: :shortest)))
  (lock, shortest) = ways.min_by(it => it.1.size) else panic("no lock is shut")
  gentle = first_part(way(roof, tip, :lock(lock)))

  // The gentle way may go the long way round, and another lock could then call the player back for
  // ever. So it's shown only if it ends nearer than it began.
  rest = way(roof, gentle[gentle.size - 1], :lock(lock), manner: :shortest)
  if rest.size < shortest.size { gentle } else { first_part(shortest) }
}

fn first_part(whole: [Point]) -> List<Point> { whole[..min(whole.size, hint_steps + 1)] }

// Every step can be retraced, so there's always a route from wherever the pen is.
pub fn way(roof: Roof, from: Point, goal: Goal, manner: Manner = :gentle) -> List<Point> {
  search.way_to(roof, from, goal, manner: manner) else panic("the climbers are cut off")
}
