// The arrow keys. In a climb, Left and Right move Pip, and Up and Down move Bruno.

const steps_a_second = 90.0

// The way that a key points, as (right, up).
table direction_of(key: Str) -> (Int, Int)? {
  "ArrowLeft"  => (-1, 0)
  "ArrowRight" => (1, 0)
  "ArrowUp"    => (0, 1)
  "ArrowDown"  => (0, -1)
  else         => none
}

// With a modifier, an arrow belongs to the browser, as Alt and Left does for Back.
pub fn direction(event: KeyEvent) -> (Int, Int)? {
  if event.alt or event.ctrl or event.meta { none } else { direction_of(event.key) }
}

// The directions of the keys that are being held.
pub type Arrows { held: Set<(Int, Int)> = Set(), steps_owed: F64 = 0.0 }

pub fn Arrows.new() -> Arrows { Arrows {} }

pub fn Arrows.press(edit self, way: (Int, Int)) { @held.add(way) }
pub fn Arrows.release(edit self, key: Str) { @held.swap_remove(direction_of(key) else return) }
pub fn Arrows.is_any_held(self) -> Bool { not @held.is_empty() }

// The way that the keys point together, as (across, up).
pub fn Arrows.heading(self) -> (Int, Int) {
  ways = @held.keys()
  (ways.sum(way => way.0), ways.sum(way => way.1))
}

// How many whole steps are due after this much more time.
pub fn Arrows.steps_due(edit self, seconds: F64) -> Int {
  @steps_owed += seconds * steps_a_second
  steps = @steps_owed.floor()
  @steps_owed -= steps
  steps.to_int() else panic("a frame's time isn't a number")
}
