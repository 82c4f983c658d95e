// Dragging something in a picture: the knot on a climb's chart, or a lock or a corner in the
// workshop.
import ./double_press

// These are all the ways in which the three differ in taking a press.
// - A second finger can't take the knot, since a stray touch would draw, and could cost a tug.
// - The rest of a double press does pick up a corner, which README.md lists as a limit.
pub table Kind | yields_to_second_finger: Bool | ignores_double_press: Bool {
  knot         | false                         | true
  lock         | true                          | true
  corner       | true                          | false
}

data Held<T> { pointer: Int, item: T }

// What a pointer is holding, if anything. An item that's known by its index needs the `sizes` of
// the lists that it could be in.
pub helper grip<T: Copy>(kind: Kind, sizes: [Int] = []) {
  var held: Held<T>? = none

  // Adding or removing an item renumbers the rest, so a drag would go on with the wrong one.
  task watch_sizes {
    restart on sizes

    let_go()
  }

  // Takes hold of the item that a press landed on, if any. Returns false if nothing was picked up.
  pub fn pick_up(press: PointerEvent, item: T?) -> Bool {
    is_second_finger = @held is some(held) and held.pointer != press.id
    if press.button != 0 or (is_second_finger and not kind.yields_to_second_finger) { return false }

    // This pointer's last release may have been lost.
    release(press)
    if kind.ignores_double_press and double_press.is_second_half(press) { return false }
    @held = Held { pointer: press.id, item: item else return false }
    true
  }

  pub fn held_by(event: PointerEvent) -> T? {
    if @held is some(held) and held.pointer == event.id { held.item } else { none }
  }

  pub fn let_go() { @held = none }

  pub fn release(event: PointerEvent) {
    if @held?.pointer == event.id { let_go() }
  }

  // A menu would swallow the release, and the item would go on following the pointer.
  pub fn hold_back_menu(event: PointerEvent) {
    if @held is not none { event.prevent_default() }
  }
}

// A picture in which things are dragged. Its caller picks them up, and `on.drag` then hears each
// move of the pointer that holds one.
pub view DragArea<T: Copy>(grip: grip<T>, children: view(), on.drag: (T, PointerEvent), ...svg) {
  <svg
    on.pointermove={if grip.held_by(event) is some(item) { on.drag((item, event)) }}
    on.pointerup={grip.release(event)}
    on.pointercancel={grip.release(event)}
    on.contextmenu={grip.hold_back_menu(event)}
    ...
  >
    children()
  </svg>
}
