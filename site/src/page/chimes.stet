// Plays the presses' notes, once the player has turned the sound on.
import browser
import ../play/notes { Note }
import ./session

// A browser allows sound only after a click, so this is made when the sound is first turned on.
var audio: AudioContext? = none
pub var is_on = false

pub fn toggle() {
  if @audio is none and window.supports("AudioContext") { @audio = AudioContext() }
  @is_on = not @is_on
}

task listen {
  run while @is_on and @audio is some(context)

  loop {
    heard_until = session.game.mill.tick
    _ = await Window.next_frame()
    for note in notes.since(session.game.mill, heard_until) { ring(context, note) }
  }
}

fn ring(context: AudioContext, note: Note) {
  now = context.current_time
  tone = OscillatorNode(context, frequency: note.pitch, type: :sine)
  volume = GainNode(context)
  volume.gain.set_value_at_time(0, now)
  volume.gain.linear_ramp_to_value_at_time(0.07, now + 0.006)
  volume.gain.exponential_ramp_to_value_at_time(0.0005, now + note.seconds)
  tone.connect(volume)
  volume.connect(context.destination)
  tone.start(now)
  tone.stop(now + note.seconds)
}
