// The square in which the player draws.
import ../dragging { DragArea, grip }
import ../rules/attempt { Attempt }
import ../rules/nights { Light }
import ../rules/plan { Plan }
import ../rules/roof { Point, Roof, in_feet, start, summit }
import ../scene/figures { Balloon }
import ../shapes { Vector }
import ./layout { place, size }
import ./owl { Owl }
import ./padlock { Padlock }
import ./region

// The grip holds how far the pen was from the pointer when it was picked up.
pub view Chart(light: Light, edit attempt: Attempt, grip: grip<Vector>) {
  live plan = @attempt.climb.checked.plan
  live line = layout.polyline(@attempt.climb.line)

  // Unlike a press on a lock or a corner, this one already pulls.
  fn press(event: PointerEvent) {
    if not grip.pick_up(event, offset_from(@attempt.climb.tip(), event)) { return }
    @attempt.begin_stroke()
    pull(grip.held_by(event) else return, event)
  }

  fn pull(offset: Vector, event: PointerEvent) {
    @attempt.pull_toward(layout.nearest_point(pointed_at(event) + offset))
  }

  <DragArea
    class="chart"
    class.drawable={not @attempt.is_over()}
    viewBox={layout.view_box}
    role="img"
    aria-label="The chart"
    grip={grip}
    on.pointerdown={press(event)}
    on.drag={pull(value.0, value.1)}
  >
    <rect class="fog" width={size} height={size}/>
    match if @attempt.is_over() { Light.moon } else { light } {
      :moon => <Maze plan={@plan}/>
      :lantern => <Lamplit line={@line}><Maze plan={@plan}/></Lamplit>
      :dark => {}
    }
    <Axes plan={@plan}/>
    <Guides roof={@attempt.climb.roof()} point={@attempt.pose().point}/>
    if not @attempt.is_over() and @attempt.hint.last() is some(perch) {
      <polyline class="hint" points={layout.polyline(@attempt.hint)}/>
      <g transform="translate({place(perch).pair()})"><Owl/></g>
    }
    <polyline class="line-edge" points={@line}/>
    <polyline class="line" points={@line}/>
    for i, is_open in @attempt.climb.opened() key i {
      <g class="lock" transform="translate({place(@plan.locks[i]).pair()})">
        <Padlock number={i + 1} is_open={is_open}/>
      </g>
    }
    for i, tug in @attempt.tugs key i {
      <path class="tug" d="M-6 -6L6 6M6 -6L-6 6" transform="translate({place(tug).pair()})"/>
    }
    // Once the line is finished, the pen rides along it with the climbers.
    <Pen point={if @attempt.is_over() { @attempt.pose().point } else { @attempt.climb.tip() }}/>
  </DragArea>
}

fn pointed_at(event: PointerEvent) -> Vector {
  layout.from_shares(event.x / event.width, event.y / event.height)
}

// A press on the pen picks it up without moving it, and one on the square or the balloon draws a
// line to there. Any other is a slip.
fn offset_from(tip: Point, event: PointerEvent) -> Vector? {
  offset = place(tip) - pointed_at(event)
  reach = if event.touch { 36.0 } else { 12.0 }
  if offset.x.hypot(offset.y) <= reach { return offset }
  if layout.is_on_target(pointed_at(event)) { Vector {} } else { none }
}

// A chart that can't be drawn in, with a route on it. Its children are the handles of its locks,
// and the grip holds a lock's index.
pub view Preview(
  plan: Plan,
  route: [Point],
  grip: grip<Int>,
  children: view(),
  on.drag: (Int, Point),
) {
  <DragArea
    class="chart"
    class.movable={not plan.locks.is_empty()}
    viewBox={layout.view_box}
    role={if plan.locks.is_empty() { "img" } else { "group" }}
    aria-label="This roof’s chart"
    grip={grip}
    on.drag={on.drag((value.0, layout.nearest_point(pointed_at(value.1))))}
  >
    <Maze plan={plan}/>
    <polyline class="line" points={layout.polyline(route)}/>
    <Axes plan={plan}/>
    children()
  </DragArea>
}

view Maze(plan: Plan) {
  <defs>
    <pattern id="hatching" width="8" height="8" patternUnits="userSpaceOnUse">
      <rect class="unsafe" width="8" height="8"/>
      <path class="hatching" d="M0 0L8 8M8 0L0 8"/>
    </pattern>
  </defs>
  <rect width={size} height={size} fill="url(#hatching)"/>
  <path class="safe" d={region.outline(plan)}/>
}

// Shows its children only near the line. Several faint strokes give a soft edge, for less work
// than a blur would.
view Lamplit(line: Str, children: view()) {
  <mask id="lamplight">
    for width in [100, 88, 76, 64, 52] {
      // The start is repeated, since a line of one point isn't drawn.
      <polyline
        class="lamplight"
        stroke-width={width}
        stroke-opacity={F64(112 - width) / 60.0}
        points="{place(start).pair()} {line}"
      />
    }
  </mask>
  <g mask="url(#lamplight)">children()</g>
}

view Axes(plan: Plan) {
  <path class="grid" d={region.grid(plan)}/>
  <rect class="frame" width={size} height={size}/>
  <polygon class="profile west" points={layout.profile(plan.west, layout.on_west_profile)}/>
  <polygon class="profile east" points={layout.profile(plan.east, layout.on_east_profile)}/>
  <text class="axis west" x={size / 2.0} y={size + 70.0}>"Pip’s progress →"</text>
  <text class="axis east" transform="translate(-60 {size / 2.0}) rotate(-90)">
    "Bruno’s progress →"
  </text>
  <circle class="origin" r="5" transform="translate({place(start).pair()})"/>
  <g class="goal" transform="translate({place(summit).pair()})">
    <circle r={layout.badge_radius}/>
    <g transform="translate(0 15) scale(0.14)"><Balloon is_boarded={false}/></g>
  </g>
}

// Ties a point to its place on each side's profile.
view Guides(roof: Roof, point: Point) {
  (west, east) = roof.positions(point)
  on_west = layout.on_west_profile(point.across, in_feet(west.height))
  on_east = layout.on_east_profile(point.up, in_feet(east.height))

  <polyline class="guide west" points={shapes.points([place(point), on_west])}/>
  <polyline class="guide east" points={shapes.points([place(point), on_east])}/>
  <circle class="marker west" r="5" transform="translate({on_west.pair()})"/>
  <circle class="marker east" r="5" transform="translate({on_east.pair()})"/>
}

view Pen(point: Point) {
  <g class="pen" transform="translate({place(point).pair()})">
    if point == start { <circle class="beckon" r="12"/> }
    <circle class="knob" r="9"/>
  </g>
}
