// The workshop's chart, with a handle on each lock.
import ../chart/chart { Preview }
import ../chart/layout { place }
import ../chart/padlock { Padlock }
import ../dragging
import ../rules/plan { Plan }
import ../rules/roof { Point }
import ./handle { Handle }

// A lock can be picked up from this many steps away.
const reach = 26.0

pub view LockEditor(plan: Plan, route: [Point], on.drag: Plan, on.step: Plan) {
  live grip = dragging.grip<Int>(:lock, sizes: [plan.locks.size])

  fn moved(index: Int, to: Point) -> Plan {
    var draft = copy plan
    draft.locks[index] = to
    draft
  }

  fn follow(index: Int, to: Point) {
    // Another finger may have removed this lock in the middle of a drag.
    if index < plan.locks.size { on.drag(moved(index, to)) }
  }

  fn step(index: Int, right: Int, up: Int) {
    on.step(moved(index, plan.locks[index].shifted(right, up) else return))
  }

  <Preview plan={plan} route={route} grip={@grip} on.drag={follow(value.0, value.1)}>
    for index, lock in plan.locks key index {
      <Handle
        class="lock"
        place={place(lock)}
        places={plan.locks.map(place)}
        reach={reach}
        aria-label="Lock {index + 1}, at step {lock.across} for Pip and {lock.up} for Bruno"
        on.press={_ = @grip.pick_up(value, index)}
        on.step={step(index, value.0, value.1)}
      >
        <g class="figure"><Padlock number={index + 1} is_open={false}/></g>
      </Handle>
    }
  </Preview>
}
