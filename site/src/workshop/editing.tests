import ../rules/link
import ../rules/locks { Locks }
import ../rules/plan { Height, Plan }
import ../rules/samples { at, bump, plain, plan_of }

type Edit = add | remove | move(index: u8, inward: i8, height: i8)

test "a plan builds after any edits" (edits: List<Edit>) {
  var west = copy bump.west, chosen: Size? = none
  for change in edits {
    match change {
      :add => add_bump(edit west, edit chosen)
      :remove => remove_bump(edit west, edit chosen)
      :move(index, inward, height) if not west.is_empty() => {
        chosen = Int(index) % west.size
        move_corner(edit west, Int(index) % west.size, inward, height)
      }
      :move(..) => {}
    }

    expect Plan { ..plain, west }.build() is not none
  }
}

test "on any side with room for a bump, + and then − changes nothing" (heights: List<Height>) {
  before = plan_of(heights[..min(heights.size, 10)], [], 5).west
  var corners = copy before, chosen: Size? = none
  add_bump(edit corners, edit chosen)
  remove_bump(edit corners, edit chosen)
  expect corners == before
}

test "a bump goes in the widest slope, and a corner stops short of its neighbor" {
  var draft = copy bump, chosen: Size? = none
  add_bump(edit draft.west, edit chosen)
  move_corner(edit draft.west, 0, 30, 99)
  expect link.encode(draft) == "5_15x70.16x16.27x50.39x26_"
}

test "a side holds six bumps" {
  var corners = List<Corner>(), chosen: Size? = none
  for _ in 0..9 { add_bump(edit corners, edit chosen) }
  expect corners.size == 12
}

test "a new lock is on the route and clear of the rest, which stay as they were" (
  heights: List<Height>,
  locks: Locks,
) {
  before = Plan { ..plan_of(heights, heights.reversed(), 9), locks }
  route = before.checked()?.route
  after = add_lock(before, route)
  if locks.size == 3 {
    expect after == before
    return
  }

  added = after.locks[locks.size]
  expect remove_lock(after) == before and locks.all(other => other.steps_to(added) > 40)
  if route is some(line) { expect line.has(added) and after.checked() is not none }
}

test "with no route, new locks start mid-square, and clear of each other" {
  var draft = copy plain
  for _ in 0..3 { draft = add_lock(draft, none) }
  expect draft.locks == [at(240, 240), at(199, 199), at(281, 281)]
}
