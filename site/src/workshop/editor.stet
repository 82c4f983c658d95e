// The castle, with a handle on each corner of its roof.
import math { pi }
import ../arrows { is_arrow }
import ../rules/nights { Light }
import ../rules/plan { Corner, Plan }
import ../scene/castle { Backdrop }
import ../scene/figures { Balloon }
import ../scene/levers { Chain, Levers }
import ../scene/skyline { Wing }
import ../shapes { Vector }
import ./editing { Chosen }

// A corner can be picked up from this far away.
const reach = 5.0 * skyline.scale

data Grip { pointer: Int, wing: Wing, index: Int }

pub view Editor(plan: Plan, light: Light, edit chosen: Chosen, on.move: Plan) {
  var grip: Grip? = none
  live places = Wing.all.flat_map(wing => wing.corners(plan).map(it => wing.place_corner(it)))

  // Adding or removing a bump renumbers the corners, so a drag would go on with the wrong one.
  task let_go {
    restart on plan.west.size, plan.east.size

    @grip = none
  }

  fn move(wing: Wing, index: Int, to: (Int, Int)) {
    // Another finger may have removed this corner in the middle of a drag.
    if index >= wing.corners(plan).size { return }
    on.move(
      editing.on_wing(plan, wing, corners => editing.move_corner(edit corners, index, to.0, to.1))
    )
  }

  fn follow(event: PointerEvent) {
    if @grip is some(held) and held.pointer == event.id {
      move(held.wing, held.index, held.wing.feet_at(event.x / event.width, event.y / event.height))
    }
  }

  fn release(event: PointerEvent) {
    if @grip?.pointer == event.id { @grip = none }
  }

  <div class="scene by-{light.name}">
    <Backdrop plan={plan}/>
    <svg
      class="cast editor"
      viewBox={skyline.view_box}
      role="group"
      aria-label="The roof’s corners"
      on.pointermove={follow(event)}
      on.pointerup={release(event)}
      on.pointercancel={release(event)}
      on.contextmenu={if @grip is not none { event.prevent_default() }}
    >
      <g transform="translate({skyline.mooring.pair()})">
        <Balloon is_boarded={false}/>
        if not plan.locks.is_empty() { <Chain/> }
      </g>
      if not plan.locks.is_empty() and plan.build() is some(roof) {
        <Levers roof={roof} locks={plan.locks} opened={plan.locks.map(_ => false)}/>
      }
      for wing in Wing.all {
        marked = editing.marked(wing.corners(plan), @chosen.on(wing))
        for index, corner in wing.corners(plan) key index {
          <Handle
            wing={wing}
            corner={corner}
            places={@places}
            is_marked={marked.has(corner)}
            on.choose={@chosen.set(wing, index)}
            on.grab={@grip = Grip { pointer: value, wing, index }}
            on.step={move(wing, index, value)}
          />
        }
      }
    </svg>
  </div>
}

view Handle(
  wing: Wing,
  corner: Corner,
  places: [Vector],
  is_marked: Bool,
  on.choose,
  on.grab: Int,
  on.step: (Int, Int),
) {
  fn grab(event: PointerEvent) {
    if event.button != 0 { return }
    on.choose()
    on.grab(event.id)
  }

  fn press(event: KeyEvent) {
    if not is_arrow(event) { return }
    (right, up) = arrow_direction(event.key) else return
    event.prevent_default()
    on.choose()
    on.step((corner.inward + if wing == :west { right } else { -right }, corner.height + up))
  }

  <g
    class="handle {wing.name}"
    class.marked={is_marked}
    transform="translate({wing.place_corner(corner).pair()})"
    role="button"
    tabindex="0"
    aria-label="{wing.climber}’s corner, {corner.inward} ft in and {corner.height} ft up"
    aria-description={if is_marked { "Marked for removal" } else { none }}
    on.focus={on.choose()}
    on.pointerdown={grab(event)}
    on.pointermove={}
    on.keydown={press(event)}
  >
    <polygon
      class="reach"
      points={shapes.points(area_of(wing.place_corner(corner), places, reach))}
    />
    <circle class="dot" r={if is_marked { 26 } else { 18 }}/>
    if is_marked { <path class="minus" d="M-14 0H14"/> }
  </g>
}

// The part of the circle round a handle that's no nearer to another, measured from that handle. So
// no handle covers its neighbor, and a press takes hold of the nearest.
pub fn area_of(place: Vector, places: [Vector], radius: F64) -> List<Vector> {
  var area = List.filled_by(32, i => {
    angle = F64(i) * 2.0 * pi / 32.0
    Vector(angle.cos(), angle.sin()) * radius
  })

  for other in places {
    if other == place { continue }
    half = (other - place) / 2.0
    area = shapes.clip(area, at => (half.x - at.x) * half.x + (half.y - at.y) * half.y)
  }

  area
}

pub table arrow_direction(key: Str) -> (Int, Int)? {
  "ArrowLeft"  => (-1, 0)
  "ArrowRight" => (1, 0)
  "ArrowUp"    => (0, 1)
  "ArrowDown"  => (0, -1)
  else         => none
}
