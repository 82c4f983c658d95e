// The castle, with a handle on each corner of its roof.
import ../rules/nights { Light }
import ../rules/plan { Corner, Plan }
import ../scene/castle { Backdrop }
import ../scene/figures { Balloon }
import ../scene/skyline { Wing }
import ./editing

data Grip { pointer: Int, wing: Wing, index: Int }

pub view Editor(plan: Plan, light: Light, on.move: Plan) {
  var grip: Grip? = none

  fn move(wing: Wing, index: Int, to: (Int, Int)) {
    // Another finger may have removed this corner in the middle of a drag.
    if index >= wing.corners(plan).size { return }
    on.move(
      editing.on_wing(plan, wing, corners => editing.move_corner(edit corners, index, to.0, to.1))
    )
  }

  fn follow(event: PointerEvent) {
    if @grip is some(held) and held.pointer == event.id {
      move(held.wing, held.index, held.wing.feet_at(event.x / event.width, event.y / event.height))
    }
  }

  <div class="scene by-{light.name}">
    <Backdrop plan={plan}/>
    <svg
      class="cast editor"
      viewBox={skyline.view_box}
      role="group"
      aria-label="The roof’s corners"
      on.pointermove={follow(event)}
      on.pointerup={@grip = none}
      on.pointercancel={@grip = none}
      on.contextmenu={if @grip is not none { event.prevent_default() }}
    >
      <g transform="translate({skyline.mooring.pair()})"><Balloon is_boarded={false}/></g>
      for wing in Wing.all {
        for index, corner in wing.corners(plan) key index {
          <Handle
            wing={wing}
            corner={corner}
            on.grab={@grip = Grip { pointer: value, wing, index }}
            on.step={move(wing, index, value)}
          />
        }
      }
    </svg>
  </div>
}

view Handle(wing: Wing, corner: Corner, on.grab: Int, on.step: (Int, Int)) {
  fn press(event: KeyEvent) {
    (right, up) = arrow_direction(event.key) else return
    event.prevent_default()
    on.step((corner.inward + if wing == :west { right } else { -right }, corner.height + up))
  }

  <g
    class="handle {wing.name}"
    transform="translate({wing.place_corner(corner).pair()})"
    role="button"
    tabindex="0"
    aria-label="{wing.climber}’s corner, {corner.inward} ft in and {corner.height} ft up"
    on.pointerdown={if event.button == 0 { on.grab(event.id) }}
    on.pointermove={}
    on.keydown={press(event)}
  >
    <circle class="reach" r="50"/>
    <circle class="dot" r="18"/>
  </g>
}

table arrow_direction(key: Str) -> (Int, Int)? {
  "ArrowLeft"  => (-1, 0)
  "ArrowRight" => (1, 0)
  "ArrowUp"    => (0, 1)
  "ArrowDown"  => (0, -1)
  else         => none
}
