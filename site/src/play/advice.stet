// The line of advice under the garden, and the hint that points at a socket or a merge.
import ../garden/gardens { Prize }
import ../rules/press { Kind }
import ./game { Game }
import ./spots { Spot }

pub data Hint { spot: Spot, label: Text }

// The next step toward the garden's known answer for a prize: its presses, and then its merges.
pub fn hint(game: Game, tool: Kind, prize: Prize) -> Hint? {
  if press_hint(game, tool, game.answer(prize)) is some(found) { return found }
  for merge in 0..game.survey.merges.size {
    wanted = game.answer_at(merge, prize)
    if game.setting_of(merge) != wanted {
      return Hint {
        spot: :merge(merge),
        label: "Click until it {spots.conduct(game, merge, wanted)}",
      }
    }
  }

  none
}

// A spare press is taken back once the answer's are in place, or sooner if there's none in hand.
fn press_hint(game: Game, tool: Kind, answer: [(Size, Kind)]) -> Hint? {
  missing = answer.first_where(((socket, kind)) => game.press_in(socket) != kind)
  if missing is some((socket, kind))
      and (game.press_in(socket) is not none or game.presses_in_hand() > 0) {
    return Hint { spot: :socket(socket), label: invitation(kind, tool) }
  }

  spare = try game.survey.sockets().first_where(
    other => game.press_in(other) is not none and answer.all(wanted => wanted.0 != other)
  )
  placed = game.press_in(spare) else panic("a spare press is in its socket")
  Hint { spot: :socket(spare), label: recall(placed, tool) }
}

fn invitation(kind: Kind, tool: Kind) -> Text {
  if kind == tool { "{name_of(kind)} here" } else { "Pick {name_of(kind)}, then click here" }
}

// A click with the other kind would swap the press, and not take it back.
fn recall(kind: Kind, tool: Kind) -> Text {
  if kind == tool { "Take this back" } else { "Pick {name_of(kind)}, then take this back" }
}

fn name_of(kind: Kind) -> Str {
  if kind == :fold { "Fold" } else { "Unfold" }
}

// `best` is the most stars that this game has earned so far.
pub fn line(game: Game, brief: Str, best: Int) -> Text {
  if game.is_free_play {
    return "This is free play, with ribbons of your own choosing. Start over to play for stars."
  }

  if best == 3 {
    return "All three stars! Try another garden, or click a spool and send a pattern of your own."
  }

  if game.has_stopped_spool() {
    return "A spool is stopped, which holds back stars. Click it, and switch Sending on."
  }

  if game.seconds_held_back(:stars) > 0 {
    left = game.seconds_held_back(:stars).with_noun("second", "seconds")
    return "Stars are held back until every spool has run for a minute: {left} left."
  }

  if best == 0 { return brief }
  "The next star is at {game.survey.garden.goals[best].with_commas()} beads a minute. Look for where the queues begin, and for looms that get tokens."
}

// The advice for a garden that has its three stars, and not yet its rosette.
pub fn rosette_line(game: Game) -> Text {
  rosette = game.survey.garden.rosette
  if game.is_free_play {
    return "This is free play, with ribbons of your own choosing. Start over to play for the rosette."
  }

  if game.has_stopped_spool() {
    return "A spool is stopped, which holds back the rosette. Click it, and switch Sending on."
  }

  if game.excess_presses() > 0 {
    return "The rosette allows {rosette.presses} presses, so take {game.excess_presses()} back. It needs {rosette.goal} beads a minute from every loom."
  }

  if game.seconds_held_back(:rosette) > 0 {
    left = game.seconds_held_back(:rosette).with_noun("second", "seconds")
    return "The rosette needs a whole minute with every spool running and {rosette.presses} presses at most: {left} left."
  }

  slowest = game.slowest_loom()
  "The rosette needs {rosette.goal} beads a minute from every loom, with {rosette.presses} presses at most. The slowest is {spots.shapes[slowest]}, at {game.loom_rate(slowest)}."
}
