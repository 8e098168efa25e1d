// The music of the presses. Each token that's made rings a note, so a ribbon plays its own pattern.
import ../rules/beads { Color, Run }
import ../rules/mill { Mill }

// `pitch` is in hertz.
pub data Note { pitch: F64, seconds: F64 }

// A pentatonic scale, so that any notes sound well together.
table pitch(color: Color) -> F64 {
  :violet => 329.63
  :blue   => 392.0
  :green  => 440.0
  :red    => 523.25
  :pink   => 587.33
  :gold   => 659.26
  :white  => 783.99
}

// A longer run rings for longer, and one that needs two digits is an octave down.
fn note_for(token: Run) -> Note {
  Note {
    pitch: pitch(token.color) / (if token.count > 9 { 2.0 } else { 1.0 }),
    seconds: min(0.2 + F64(token.count) * 0.1, 2.0),
  }
}

// A note for each folding press whose latest work was a token, made after this tick.
pub fn since(mill: Mill, tick: Int) -> List<Note> {
  mill.joints.filter_map(joint => {
    passed = try joint.passed
    if joint.press?.kind == :fold and passed.tick > tick and passed.run.count > 1 {
      note_for(passed.run)
    } else {
      none
    }
  })
}
