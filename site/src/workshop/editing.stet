// Changes to a plan. Each keeps the corners in order, so the plan always builds.
import ../rules/locks { max_locks }
import ../rules/plan { Corner, Plan, highest, lowest, max_corners, with_ends }
import ../rules/roof { Point, last_foothold, start, summit }
import ../scene/skyline { Wing }

const bump_feet = 12

// A new lock is more than this many steps from the others, the start and the balloon.
const lock_spacing = 40
const mid_square = Point { across: last_foothold / 2, up: last_foothold / 2 }

// For each side, the index of the corner that was last pressed or focused, or of the outer of the
// two that were last added. It decides which corners are marked.
pub data Chosen { west: Size? = none, east: Size? = none }

pub fn Chosen.on(self, wing: Wing) -> Size? {
  if wing == :west { @west } else { @east }
}

pub fn Chosen.set(edit self, wing: Wing, index: Size) {
  if wing == :west { @west = index } else { @east = index }
}

// The draft, with a change made to one of its sides.
pub fn on_wing(take draft: Plan, wing: Wing, change: fn(edit List<Corner>)) -> Plan {
  match wing {
    :west => change(edit draft.west)
    :east => change(edit draft.east)
  }

  draft
}

// The corner goes as near to that place as it can without passing a neighbor.
pub fn move_corner(edit corners: List<Corner>, index: Int, inward: Int, height: Int) {
  all = with_ends(corners)
  corners[index] = Corner {
    inward: inward.clamp(all[index].inward + 1, all[index + 2].inward - 1),
    height: height.clamp(lowest, highest),
  }
}

pub fn can_add_bump(corners: [Corner]) -> Bool { corners.size + 2 <= max_corners }

// Puts a zigzag in the widest slope, which always has room for two more corners.
pub fn add_bump(edit corners: List<Corner>, edit chosen: Size?) {
  // The new corners are the marked ones, so removing those leaves the side as it was.
  claim if can_add_bump(old corners) {
    chosen is some(at)
      and corners.size == old corners.size + 2
      and corners[..at] + corners[at + 2..] == old corners
      and marked(corners, chosen) == corners[at..at + 2]
  }

  if not can_add_bump(corners) { return }
  slope = plan.slopes(corners).max_by(it => it.to.inward - it.from.inward)
    else panic("a side has no slope")
  (from, to) = (slope.from, slope.to)
  third = (to.inward - from.inward) / 3
  middle = ((from.height + to.height) / 2).clamp(bump_feet, plan.summit_height - bump_feet)
  swing = if to.height >= from.height { bump_feet } else { -bump_feet }
  at = corners.count(corner => corner.inward <= from.inward)
  corners.insert(at, Corner { inward: from.inward + third, height: middle + swing })
  corners.insert(at + 1, Corner { inward: to.inward - third, height: middle - swing })
  chosen = at
}

// The chosen corner and its neighbor toward the summit, or else the two innermost.
pub fn marked(corners: [Corner], chosen: Size?) -> [Corner] {
  claim result.size == min(corners.size, 2)
  claim if chosen is some(at) and at + 1 < corners.size {
    result == [corners[at], corners[at + 1]]
  } else {
    corners.ends_with(result)
  }

  innermost = max(corners.size - 2, 0)
  first = min(chosen else innermost, innermost)
  corners[first..min(first + 2, corners.size)]
}

pub fn remove_bump(edit corners: List<Corner>, edit chosen: Size?) {
  // Every marked corner goes, and every other stays.
  claim corners == (old corners).filter(corner => not marked(old corners, old chosen).has(corner))
  claim chosen is none

  going: List<Corner> = marked(corners, chosen.take())
  corners.retain(corner => not going.has(corner))
}

pub fn can_add_lock(draft: Plan) -> Bool { draft.locks.size < max_locks }

// The lock goes on the route, or else on the diagonal, as near to mid-square as is clear. Either
// crosses all 481 columns, and at most 244 of those are near something, so there's always room.
pub fn add_lock(take draft: Plan, route: List<Point>?) -> Plan {
  if not can_add_lock(draft) { return draft }
  taken = draft.locks + [start, summit]
  line = route else List.filled_by(last_foothold + 1, i => Point { across: i, up: i })
  clear = line.filter(point => taken.all(other => point.steps_to(other) > lock_spacing))
  draft.locks.push(clear.min_by(point => point.steps_to(mid_square)) else panic("there's no room"))
  draft
}

pub fn remove_lock(take draft: Plan) -> Plan {
  _ = draft.locks.pop()
  draft
}
