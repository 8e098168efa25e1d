// The keyboard's shortcuts, and the help sheet that lists them.
import shading { vec2 }
import widgets/dialog
import widgets/shortcuts { Command }
import ./session

type Action =
  | fold
  | unfold
  | pause
  | fast_forward
  | hints
  | help
  | look(across: F32, down: F32)
  | zoom(F32)

const commands: List<Command<Action>> = [
  Command { id: :fold, label: "Pick the folding press", keys: "f" },
  Command { id: :unfold, label: "Pick the unfolding press", keys: "u" },
  Command { id: :pause, label: "Pause or play", keys: "p" },
  Command { id: :fast_forward, label: "Fast forward", keys: "q" },
  Command { id: :hints, label: "Show or hide hints", keys: "h" },
  Command { id: :look(-0.1, 0), label: "Look left", keys: "left" },
  Command { id: :look(0.1, 0), label: "Look right", keys: "right" },
  Command { id: :look(0, -0.1), label: "Look up", keys: "up" },
  Command { id: :look(0, 0.1), label: "Look down", keys: "down" },
  Command { id: :zoom(1.25), label: "Zoom in", keys: "plus" },
  Command { id: :zoom(1.25), label: "Zoom in", keys: "=" },
  Command { id: :zoom(0.8), label: "Zoom out", keys: "-" },
  Command { id: :help, label: "How to play", keys: "?" },
]

var listener = shortcuts.Listener()
pub var shows_help = false

pub fn open_help() { @shows_help = true }

pub fn press(event: KeyEvent) {
  // Keyboards differ in what has to be held to type these, and the listener would count it.
  typed = if event.key is "+" | "=" {
    KeyEvent { ..event, shift: false, alt: false }
  } else {
    event
  }

  chosen = @listener.press(typed, commands) else return
  match chosen {
    :fold => session.pick_up(:fold)
    :unfold => session.pick_up(:unfold)
    :pause => session.toggle_pause()
    :fast_forward => session.toggle_speed()
    :hints => session.toggle_hints()
    :help => open_help()
    :look(across, down) => session.look(session.viewport.nudged(vec2(across, down), 1))
    :zoom(factor) => session.look(session.viewport.nudged(vec2(0, 0), factor))
  }
}

pub view Help() {
  live rosette = session.game.survey.garden.rosette

  <dialog.Dialog class="help" aria-label="How to play" on.close={@shows_help = false}>
    <header>
      <h2>"How to play"</h2>
      <button class="primary" on.click={@shows_help = false}>"Done"</button>
    </header>
    <p>
      "A token saying seven blue takes less room than seven blue beads. The bridges are narrow, so room is what you're short of. Get as many beads to the looms as you can."
    </p>
    <ul>
      <li>
        <b>"Fold"</b>
        " gathers a run of three or more into a token. Its dial shows how long it will wait for the run to go on, which is longer when there's a queue beyond it. Point at it to see what it has saved in the last 60 seconds of play. A pair inside a machine is still two loose beads."
      </li>
      <li>
        <b>"Merges"</b>
        " take a piece from each track in turn, and that breaks up runs. So fold before them, or click one to steer it, which costs no press. Two unlike beads on its sign mean that it takes turns. Three alike mean that it keeps runs: matching pieces that are waiting cross together, up to twelve. An arrow means that it favors the striped track, which gets up to three pieces a turn. An equals sign means that it gives even shares, which counts beads: a token of seven is followed by seven waiting beads from each other track. Whatever the setting, at most twelve pieces from one track get past a piece that waits."
      </li>
      <li>
        <b>"Unfold"</b>" turns tokens back into beads. A loom can do that by hand, but slowly."
      </li>
      <li>
        <b>"Stars"</b>
        " go by the beads woven in the last 60 seconds of play, which is the gauge's large number. The small one is the rate just now, over the last 20. It's quicker to show whether a move helped, but earns nothing. Stopping a spool holds back stars, until every spool has run for a minute again."
      </li>
      <li>
        <b>"The rosette"</b>
        " is for a minute in which every loom meets a goal, with few presses out. In {session.level.title} that's {@rosette.goal} beads from each, with {@rosette.presses} presses at most. Each loom's count is beside it, with ▼ if it's short. Too many presses or a stopped spool hold it back until a whole minute is clear of them, and free play earns none. Once you have three stars, the hints lead to it."
      </li>
      <li>
        <b>"Hints"</b>
        " draw a ring round what to click next. While the ring is out of view, an arrow on its label shows which way to look."
      </li>
      <li>
        <b>"Click"</b>
        " a flagstone to place a press, and a spool to stop it or change its ribbon. A double click on a spool or a loom just opens its dialog. What you paint there is kept, and only the painting that you've chosen is changed or forgotten. Click a press to take it back, or to swap it if you've picked the other kind. Drag to look around, and scroll or pinch to zoom. Your view is kept if the window changes size."
      </li>
    </ul>
    <shortcuts.Sheet commands={commands}/>
  </dialog.Dialog>
}
