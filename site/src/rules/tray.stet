// Placing a press, and the tray that covers a socket for a while after its press is taken away.
part of mill

// Puts a press in a socket, or takes it out. Whatever the old one held rolls on as loose beads.
pub fn Mill.set_press(edit self, index: Size, kind: Kind?) {
  require @joints[index].leg.has_socket

  has_tray = kind is none and @needs_cover(index)
  @joints[index].press = kind.map(chosen => Press(chosen, @network, index))
  @joints[index].has_tray = has_tray
}

fn Mill.lift_tray(edit self, index: Size) {
  // A tray goes as soon as there's nothing left for it to cover.
  claim @joints[index].has_tray
    == (old @joints[index].has_tray and not is_clear(@network.stretches, @joints[index], index))

  if not @joints[index].has_tray or @needs_cover(index) { return }
  @joints[index].has_tray = false
}

// Whether a joint has beads in its hopper, or a piece that has run up onto the one beyond it.
fn Mill.needs_cover(self, index: Size) -> Bool {
  claim result == not is_clear(@network.stretches, @joints[index], index)

  stretch = @network.stretches[index]
  stretch.hopper is not none
    or (stretch.pieces.first() is some(front)
      and front.at > @joints[index].stop_for(@network.stretches, front.run))
}
