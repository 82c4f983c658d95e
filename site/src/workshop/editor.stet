// The castle, with a handle on each corner of its roof.
import ../dragging { DragArea }
import ../rules/nights { Light }
import ../rules/plan { Corner, Plan }
import ../scene/castle { Backdrop }
import ../scene/figures { Balloon }
import ../scene/levers { Chain, Levers }
import ../scene/skyline { Wing }
import ../shapes { Vector }
import ./editing { Chosen }
import ./handle { Handle }

// A corner can be picked up from this far away.
const reach = 5.0 * skyline.scale

pub view Editor(plan: Plan, light: Light, edit chosen: Chosen, on.move: Plan) {
  live grip = dragging.grip<(Wing, Int)>(:corner, sizes: [plan.west.size, plan.east.size])
  live places = Wing.all.flat_map(wing => wing.corners(plan).map(it => wing.place_corner(it)))

  fn move(wing: Wing, index: Int, to: (Int, Int)) {
    // Another finger may have removed this corner in the middle of a drag.
    if index >= wing.corners(plan).size { return }
    on.move(
      editing.on_wing(plan, wing, corners => editing.move_corner(edit corners, index, to.0, to.1))
    )
  }

  fn follow(corner: (Wing, Int), event: PointerEvent) {
    (wing, index) = corner
    move(wing, index, wing.feet_at(event.x / event.width, event.y / event.height))
  }

  <div class="scene by-{light.name}">
    <Backdrop plan={plan}/>
    <DragArea
      class="cast editor"
      viewBox={skyline.view_box}
      role="group"
      aria-label="The roof’s corners"
      grip={@grip}
      on.drag={follow(value.0, value.1)}
    >
      <g transform="translate({skyline.mooring.pair()})">
        <Balloon is_boarded={false}/>
        if not plan.locks.is_empty() { <Chain/> }
      </g>
      if not plan.locks.is_empty() and plan.build() is some(roof) {
        <Levers roof={roof} locks={plan.locks} opened={plan.locks.map(_ => false)}/>
      }
      for wing in Wing.all {
        marked = editing.marked(wing.corners(plan), @chosen.on(wing))
        for index, corner in wing.corners(plan) key index {
          <CornerHandle
            wing={wing}
            corner={corner}
            places={@places}
            is_marked={marked.has(corner)}
            on.choose={@chosen.set(wing, index)}
            on.press={if @grip.pick_up(value, (wing, index)) { @chosen.set(wing, index) }}
            on.step={move(wing, index, value)}
          />
        }
      }
    </DragArea>
  </div>
}

view CornerHandle(
  wing: Wing,
  corner: Corner,
  places: [Vector],
  is_marked: Bool,
  on.choose,
  on.press: PointerEvent,
  on.step: (Int, Int),
) {
  fn step(right: Int, up: Int) {
    on.choose()
    on.step((corner.inward + if wing == :west { right } else { -right }, corner.height + up))
  }

  <Handle
    class="handle {wing.name}"
    class.marked={is_marked}
    place={wing.place_corner(corner)}
    places={places}
    reach={reach}
    aria-label="{wing.climber}’s corner, {corner.inward} ft in and {corner.height} ft up"
    aria-description={if is_marked { "Marked for removal" } else { none }}
    on.focus={on.choose()}
    on.press={on.press(value)}
    on.step={step(value.0, value.1)}
  >
    <circle class="dot" r={if is_marked { 26 } else { 18 }}/>
    if is_marked { <path class="minus" d="M-14 0H14"/> }
  </Handle>
}
