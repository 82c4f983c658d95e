// The second half of a double click or tap, which lands on whatever the first half uncovered.

const longest_gap_ms = 500.0
const reach_px = 40.0

data Press { x: F64, y: F64, time_ms: F64 }

var first: Press? = none

// Call this with each click that opens a climb or closes a dialog.
pub fn begin(click: PointerEvent) {
  // Enter on a button sends a click too, which has no place.
  if click.click_count == 0 { return }
  @first = Press { x: click.client_x, y: click.client_y, time_ms: click.time_stamp }
}

// This goes by when the events happened, since a climb can be slow to open.
pub fn is_second_half(event: PointerEvent) -> Bool {
  @first is some(first)
    and event.time_stamp - first.time_ms <= longest_gap_ms
    and (event.client_x - first.x).hypot(event.client_y - first.y) <= reach_px
}
