// The guard against double clicks. A click on a spool or a loom opens a dialog under the pointer,
// so the second half of a double click or tap would land on that dialog, and perhaps paint a bead,
// or on its backdrop, and close it. When a click in an Opener opens a GuardedDialog, nothing in
// that dialog acts on the second half.
import browser
import widgets/dialog

const longest_gap_ms = 500.0
const reach_pixels = 20.0

// Where and when the pointer was last lifted in an Opener, or none if a key has clicked there
// since.
var first_half: PointerEvent? = none

fn is_second_half(press: PointerEvent) -> Bool {
  lift = @first_half else return false
  (across, down) = (press.client_x - lift.client_x, press.client_y - lift.client_y)
  press.time_stamp - lift.time_stamp <= longest_gap_ms
    and (across * across + down * down).sqrt() <= reach_pixels
}

// This goes around whatever can open the dialog. A click that a key made has no count.
pub view Opener(children: view()) {
  <div
    role="presentation"
    on.pointerup={@first_half = event}
    on.click={if event.click_count == 0 { @first_half = none }}
  >
    children()
  </div>
}

// Any control in this dialog is guarded, with nothing to add to it.
pub view GuardedDialog(on.close, children: view(), ...dialog) {
  // Whether the latest press was a second half. That's settled as it goes down, however long it's
  // held.
  var is_ignoring = false

  fn drop_if_ignoring(event: MouseEvent) {
    if not @is_ignoring { return }
    event.prevent_default()
    event.stop_propagation()
  }

  // These listeners capture, so that they come before all of the dialog's handlers.
  fn drop_second_halves() {
    // This would move the focus, or select a word.
    window.on_mousedown(press => drop_if_ignoring(press), capture: true)
    window.on_click(click => if click.detail > 0 { drop_if_ignoring(click) }, capture: true)
  }

  <dialog.Dialog
    on.close={on.close()}
    on.pointerdown={@is_ignoring = is_second_half(event)}
    on.mount={
      drop_second_halves()
      turn_off_stets_guard(element)
    }
    ...
  >
    children()
  </dialog.Dialog>
}

// A part of the dialog that acts as soon as the pointer goes down, and not on a click. It hears a
// press before the dialog does, so it has to judge that for itself.
pub view PressArea(on.press: PointerEvent, children: view(), ...div) {
  <div data-press-area="" on.pointerdown={if not is_second_half(event) { on.press(event) }} ...>
    children()
  </div>
}

// Stet has a guard of its own, which drops a finger's tap from beyond `reach_pixels` too, unless
// the very thing that it lands on opts out. So each control does, even one that appears later.
fn turn_off_stets_guard(root: HTMLElement) {
  opt_out(root)
  MutationObserver(_ => opt_out(root)).observe(root, child_list: true, subtree: true)
}

// What's in a PressArea needn't hear a click.
fn opt_out(root: HTMLElement) {
  controls = ":is(a, button, input, label, select, textarea):not([data-press-area] *)"
  for control in [root] + root.query_selector_all(controls) {
    control.set_attribute("data-allow-double-press", "")
  }
}
