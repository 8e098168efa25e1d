// The mouse and fingers on the canvas. A tap uses a spot, and anything else pans or zooms.
import shading { vec2 }
import extra/gestures { Motion, Pointers }
import ../play/spots { Spot }
import ./session

var pointers = Pointers()

// Whether the pointer's last press was a tap, and not a drag.
var was_tap = false

pub fn press(event: PointerEvent) {
  if event.button == 0 { @pointers.press(event) }
}

pub fn move(event: PointerEvent) {
  if @pointers.move(event) is some(motion) {
    follow(motion)
  } else {
    session.point_at(spot_under(event))
  }
}

pub fn lift(event: PointerEvent) { @was_tap = @pointers.lift(event) }

// A tap waits for its click. If it opened a dialog any sooner, a finger's click would land on that.
pub fn click(event: PointerEvent) {
  if not @was_tap { return }
  session.point_at(spot_under(event))
  if session.pointed is some(spot) { session.use(spot) }
}

pub fn cancel(event: PointerEvent) { @pointers.cancel(event) }

// A finger leaves as soon as it's lifted, but the card of what it tapped should stay.
pub fn leave(event: PointerEvent) {
  if not event.touch { session.point_at(none) }
}

pub fn wheel(event: PointerEvent) {
  event.prevent_default()
  follow(gestures.wheel(event, always_zooms: true))
}

fn follow(motion: Motion) {
  (to, shift) = (vec2(F32(motion.x), F32(motion.y)), vec2(F32(motion.dx), F32(motion.dy)))
  session.look(session.viewport.moved(to, shift, F32(motion.scale)))
}

fn spot_under(event: PointerEvent) -> Spot? {
  spots.near(session.game, session.viewport.to_garden(vec2(F32(event.x), F32(event.y))))
}
