// The locks that chain the balloon. Each is a pair of levers, one on each side of the roof, so it's
// one point of the chart.
import ./roof { Point, summit }

pub const max_locks = 3

// The levers can be pulled from this many steps away, whatever lies between.
pub const lever_reach = 8

// The first is lock 1.
pub type Locks = List<Point> where it.size <= max_locks

pub fn opens(point: Point, lock: Point) -> Bool {
  claim result == (-8 <= point.across - lock.across <= 8 and -8 <= point.up - lock.up <= 8)

  point.steps_to(lock) <= lever_reach
}

// This depends only on the line, so Undo and Redo have nothing to keep in step.
pub fn is_open(lock: Point, line: [Point]) -> Bool { line.any(point => opens(point, lock)) }

pub fn are_all_open(locks: [Point], line: [Point]) -> Bool {
  locks.all(lock => is_open(lock, line))
}

// While a lock is shut, the summit is an ordinary point.
pub fn is_escape(locks: [Point], line: [Point]) -> Bool {
  line.last() == summit and are_all_open(locks, line)
}

// The index of the point that opens the last lock, which is 0 if there are no locks.
pub fn unchained_at(locks: [Point], line: [Point]) -> Size? {
  claim every i in 0..line.size {
    are_all_open(locks, line[..=i]) == (result is some(at) and at <= i)
  }

  var latest: Size = 0
  for lock in locks {
    latest = max(latest, try line.find_where(point => opens(point, lock)))
  }

  latest
}
