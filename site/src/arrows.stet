// The arrow keys that are being held. Left and Right move Pip, and Up and Down move Bruno.

const steps_a_second = 90.0

pub type Arrows { held: Set<Text> = Set(), steps_owed: F64 = 0.0 }

pub fn Arrows.new() -> Arrows { Arrows {} }

// With a modifier, an arrow belongs to the browser, as Alt and Left does for Back.
pub fn is_arrow(event: KeyEvent) -> Bool {
  event.key.starts_with("Arrow") and not (event.alt or event.ctrl or event.meta)
}

pub fn Arrows.press(edit self, key: Str) { @held.add(key) }
pub fn Arrows.release(edit self, key: Str) { @held.swap_remove(key) }
pub fn Arrows.is_any_held(self) -> Bool { not @held.is_empty() }

// The way that the keys point, as (across, up).
pub fn Arrows.heading(self) -> (Int, Int) {
  (@axis("ArrowLeft", "ArrowRight"), @axis("ArrowDown", "ArrowUp"))
}

fn Arrows.axis(self, back: Str, on: Str) -> Int { Int(@held.has(on)) - Int(@held.has(back)) }

// How many whole steps are due after this much more time.
pub fn Arrows.steps_due(edit self, seconds: F64) -> Int {
  @steps_owed += seconds * steps_a_second
  steps = @steps_owed.floor()
  @steps_owed -= steps
  steps.to_int() else panic("a frame's time isn't a number")
}
