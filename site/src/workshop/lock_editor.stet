// The workshop's chart, with a handle on each lock.
import ../chart/chart { Preview }
import ../chart/layout { place }
import ../chart/padlock { Padlock }
import ../double_press
import ../rules/plan { Plan }
import ../rules/roof { Point }
import ./handle { Handle }

// A lock can be picked up from this many steps away.
const reach = 26.0

data Grip { pointer: Int, index: Int }

pub view LockEditor(plan: Plan, route: [Point], on.drag: Plan, on.step: Plan) {
  var grip: Grip? = none

  // Otherwise a drag would go on with a lock that was removed, or with the next one to be added.
  task let_go {
    restart on plan.locks.size

    @grip = none
  }

  fn moved(index: Int, to: Point) -> Plan {
    var draft = copy plan
    draft.locks[index] = to
    draft
  }

  fn pick_up(event: PointerEvent, index: Int) {
    if event.button != 0 or double_press.is_second_half(event) { return }
    @grip = Grip { pointer: event.id, index }
  }

  fn follow(event: PointerEvent) {
    if @grip is some(held) and held.pointer == event.id and held.index < plan.locks.size {
      on.drag(moved(held.index, layout.nearest_point(chart.position(event))))
    }
  }

  fn release(event: PointerEvent) {
    if @grip?.pointer == event.id { @grip = none }
  }

  fn step(index: Int, right: Int, up: Int) {
    on.step(moved(index, plan.locks[index].shifted(right, up) else return))
  }

  <Preview
    plan={plan}
    route={route}
    on.pointermove={follow(event)}
    on.pointerup={release(event)}
    on.pointercancel={release(event)}
    on.contextmenu={if @grip is not none { event.prevent_default() }}
  >
    for index, lock in plan.locks key index {
      <Handle
        class="lock"
        place={place(lock)}
        places={plan.locks.map(place)}
        reach={reach}
        aria-label="Lock {index + 1}, at step {lock.across} for Pip and {lock.up} for Bruno"
        on.press={pick_up(value, index)}
        on.step={step(index, value.0, value.1)}
      >
        <g class="figure"><Padlock number={index + 1} is_open={false}/></g>
      </Handle>
    }
  </Preview>
}
