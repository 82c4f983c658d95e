// The second half of a double click or tap lands on whatever the first half uncovered, where it
// could draw, cost a tug or wipe out a line. These views prevent that, so build with them:
// - Open a climb with a ClimbLink or a ClimbButton, and make a dialog with this file's Dialog. The
//   click that opens the climb or closes the dialog is a first half.
// - Change a climb with a GuardedButton, which ignores a second half.
//
// A grip on the knot or a lock ignores it too, but one on the castle's corners doesn't. The table
// in dragging.stet says which.
import router
import widgets/dialog

const longest_gap_ms = 500.0
const reach_px = 40.0

data Press { x: F64, y: F64, time_ms: F64 }

var first: Press? = none

fn begin(click: PointerEvent) {
  // Enter on a button sends a click too, which has no place.
  if click.click_count == 0 { return }
  @first = Press { x: click.client_x, y: click.client_y, time_ms: click.time_stamp }
}

// This goes by when the events happened, since a climb can be slow to open.
pub fn is_second_half(event: PointerEvent) -> Bool {
  @first is some(first)
    and event.time_stamp - first.time_ms <= longest_gap_ms
    and (event.client_x - first.x).hypot(event.client_y - first.y) <= reach_px
}

pub view ClimbLink(to: Href, children: view(), ...a) {
  <a class="button primary" href={to} on.click={begin(event)} ...>children()</a>
}

// The address is worked out at the click, so it can be random.
pub view ClimbButton(to: later nonblocking fn() -> Href, children: view(), ...button) {
  fn open(click: PointerEvent) {
    begin(click)
    router.push(to())
  }

  <button class="primary" on.click={open(event)} ...>children()</button>
}

pub view Dialog(on.close, children: view(), ...dialog) {
  // A view's task is stopped when the view goes.
  task showing { await until false }

  // This hears each click in or around the dialog. Once the page is drawn again, every other
  // handler has run, and no new press has come.
  action see_if_closed(click: PointerEvent) {
    overlap if running

    await next_draw()
    if not showing.running { begin(click) }
  }

  <dialog.Dialog on.close={on.close()} on.click={see_if_closed(event)} ...>
    children()
  </dialog.Dialog>
}

pub view GuardedButton(children: view(), on.press, ...button) {
  <button on.click={if not is_second_half(event) { on.press() }} ...>
    children()
  </button>
}
