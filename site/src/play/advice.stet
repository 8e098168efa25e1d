// The line of advice under the garden, and the hint that points at a socket.
import ../rules/press { Kind }
import ./game { Game }

pub data Hint { socket: Size, label: Text }

// The next step toward the garden's known answer. If that needs a press and there's none in hand,
// it begins with taking one back.
pub fn hint(game: Game, tool: Kind) -> Hint? {
  answer = game.answer()
  (socket, kind) = try answer.first_where(((socket, kind)) => game.press_in(socket) != kind)
  if game.press_in(socket) is not none or game.presses_in_hand() > 0 {
    return Hint { socket, label: invitation(kind, tool) }
  }

  spare = try game.survey.sockets().first_where(
    other => game.press_in(other) is not none and answer.all(wanted => wanted.0 != other)
  )
  placed = game.press_in(spare) else panic("a spare press is in its socket")
  Hint { socket: spare, label: recall(placed, tool) }
}

fn invitation(kind: Kind, tool: Kind) -> Text {
  if kind == tool { "{name_of(kind)} here" } else { "Pick {name_of(kind)}, then click here" }
}

// A click with the other kind would swap the press, and not take it back.
fn recall(kind: Kind, tool: Kind) -> Text {
  if kind == tool { "Take this back" } else { "Pick {name_of(kind)}, then take this back" }
}

fn name_of(kind: Kind) -> Str {
  if kind == :fold { "Fold" } else { "Unfold" }
}

// `best` is the most stars that this game has earned so far.
pub fn line(game: Game, brief: Str, best: Int) -> Text {
  if game.is_free_play {
    return "This is free play, with ribbons of your own choosing. Start over to play for stars."
  }

  if best == 3 {
    return "All three stars! Try another garden, or click a spool and send a pattern of your own."
  }

  if game.has_stopped_spool() {
    return "A spool is stopped, which holds back stars. Click it, and switch Sending on."
  }

  if game.seconds_held_back() > 0 {
    left = game.seconds_held_back().with_noun("second", "seconds")
    return "Stars are held back until every spool has run for a minute: {left} left."
  }

  if best == 0 { return brief }
  "The next star is at {game.survey.garden.goals[best].with_commas()} beads a minute. Look for where the queues begin, and for looms that get tokens."
}
