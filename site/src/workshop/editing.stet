// Changes to one side of a plan. Each keeps the corners in order, so the plan always builds.
import ../rules/plan { Corner, Plan, highest, lowest, max_corners, with_ends }
import ../scene/skyline { Wing }

const bump_feet = 12

// The draft, with a change made to one of its sides.
pub fn on_wing(take draft: Plan, wing: Wing, change: fn(edit List<Corner>)) -> Plan {
  match wing {
    :west => change(edit draft.west)
    :east => change(edit draft.east)
  }

  draft
}

// The corner goes as near to that place as it can without passing a neighbor.
pub fn move_corner(edit corners: List<Corner>, index: Int, inward: Int, height: Int) {
  all = with_ends(corners)
  corners[index] = Corner {
    inward: inward.clamp(all[index].inward + 1, all[index + 2].inward - 1),
    height: height.clamp(lowest, highest),
  }
}

pub fn can_add_bump(corners: [Corner]) -> Bool { corners.size + 2 <= max_corners }

// Puts a zigzag in the widest slope, which always has room for two more corners.
pub fn add_bump(edit corners: List<Corner>) {
  if not can_add_bump(corners) { return }
  slope = plan.slopes(corners).max_by(it => it.to.inward - it.from.inward)
    else panic("a side has no slope")
  (from, to) = (slope.from, slope.to)
  third = (to.inward - from.inward) / 3
  middle = ((from.height + to.height) / 2).clamp(bump_feet, plan.summit_height - bump_feet)
  swing = if to.height >= from.height { bump_feet } else { -bump_feet }
  corners.push(Corner { inward: from.inward + third, height: middle + swing })
  corners.push(Corner { inward: to.inward - third, height: middle - swing })
  corners.sort_by(corner => corner.inward)
}

pub fn remove_bump(edit corners: List<Corner>) { corners.truncate(max(corners.size - 2, 0)) }
