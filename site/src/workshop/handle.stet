// What a corner and a lock have in common: a handle that can be pressed, focused and stepped.
import math { pi }
import ../arrows
import ../shapes { Vector }

// A press within `reach` of its place is the handle's, unless another of `places` is nearer. An
// arrow key's step is (right, up).
pub view Handle(
  place: Vector,
  places: [Vector],
  reach: F64,
  children: view(),
  on.press: PointerEvent,
  on.step: (Int, Int),
  ...g,
) {
  fn step(event: KeyEvent) {
    way = arrows.direction(event) else return
    event.prevent_default()
    on.step(way)
  }

  // The empty handler keeps a pointer that leaves the picture. Its moves bubble to the DragArea.
  <g
    transform="translate({place.pair()})"
    role="button"
    tabindex="0"
    on.pointerdown={on.press(event)}
    on.pointermove={}
    on.keydown={step(event)}
    ...
  >
    <polygon class="reach" points={shapes.points(area_of(place, places, reach))}/>
    children()
  </g>
}

// The part of the circle round a handle that's no nearer to another, measured from that handle. So
// no handle covers its neighbor, and a press takes hold of the nearest.
fn area_of(place: Vector, places: [Vector], radius: F64) -> List<Vector> {
  var area = List.filled_by(32, i => {
    angle = F64(i) * 2.0 * pi / 32.0
    Vector(angle.cos(), angle.sin()) * radius
  })

  for other in places {
    if other == place { continue }
    half = (other - place) / 2.0
    area = shapes.clip(area, at => (half.x - at.x) * half.x + (half.y - at.y) * half.y)
  }

  area
}
