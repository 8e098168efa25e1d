// A click on a spool or a loom opens a dialog under the pointer, so the second half of a double
// click or tap would land on that, or on its backdrop.
import browser
import ./session

const longest_gap_ms = 500.0
const reach_pixels = 20.0

// The click that opened the ribbon dialog, for as long as that's open.
var opener: PointerEvent? = none

// Whether the latest press was a second half. That's settled as it goes down, however long it's
// held.
var is_ignoring = false

pub fn note_opener(click: PointerEvent) { (@opener, @is_ignoring) = (click, false) }

pub fn note_press(press: PointerEvent) { @is_ignoring = is_second_half(press) }

// Whatever acts as soon as the pointer goes down has to ask this. Clicks are dropped for it.
pub fn is_second_half(press: PointerEvent) -> Bool {
  first = @opener else return false
  (across, down) = (press.client_x - first.client_x, press.client_y - first.client_y)
  press.time_stamp - first.time_stamp <= longest_gap_ms
    and (across * across + down * down).sqrt() <= reach_pixels
}

// These listeners capture, so that they come before all of the dialog's handlers.
task drop_second_half {
  run while @opener is not none

  // This would move the focus, or select a word.
  window.on_mousedown(press => drop_if_ignoring(press), capture: true)

  // A click that a key made has no count.
  window.on_click(click => if click.detail > 0 { drop_if_ignoring(click) }, capture: true)
  await until session.open_ribbon is none
  @opener = none
}

fn drop_if_ignoring(event: MouseEvent) {
  if not @is_ignoring { return }
  event.prevent_default()
  event.stop_propagation()
}
