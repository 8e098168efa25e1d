// The line of advice under the garden, and the hint that points at a socket or a merge.
import ../garden/gardens { Prize }
import ../rules/press { Kind }
import ./game { Game }
import ./spots { Spot }

// What a player has earned in a garden, in any game.
pub data Earnings { stars: Int = 0, has_rosette: Bool = false }

// The hints lead to the rosette from the third star on, even once it has been earned.
pub fn Earnings.hinted_prize(self) -> Prize {
  if @stars == 3 { :rosette } else { :stars }
}

// The advice goes back to the stars then.
fn Earnings.advised_prize(self) -> Prize {
  if @has_rosette { :stars } else { @hinted_prize() }
}

// ## Hints

pub data Hint { spot: Spot, label: Text }

// The next step toward the garden's known answer for a prize: its presses, and then its merges.
pub fn hint(game: Game, tool: Kind, prize: Prize) -> Hint? {
  if press_hint(game, tool, game.answer(prize)) is some(found) { return found }
  for merge in 0..game.survey.merges.size {
    wanted = game.answer_at(merge, prize)
    if game.setting_of(merge) != wanted {
      return Hint {
        spot: :merge(merge),
        label: "Click until it {spots.conduct(game, merge, wanted)}",
      }
    }
  }

  none
}

// A spare press is taken back once the answer's are in place, or sooner if there's none in hand.
fn press_hint(game: Game, tool: Kind, answer: [(Size, Kind)]) -> Hint? {
  missing = answer.first_where(((socket, kind)) => game.press_in(socket) != kind)
  if missing is some((socket, kind))
      and (game.press_in(socket) is not none or game.presses_in_hand() > 0) {
    return Hint { spot: :socket(socket), label: invitation(kind, tool) }
  }

  spare = try game.survey.sockets().first_where(
    other => game.press_in(other) is not none and answer.all(wanted => wanted.0 != other)
  )
  placed = game.press_in(spare) else panic("a spare press is in its socket")
  Hint { spot: :socket(spare), label: recall(placed, tool) }
}

fn invitation(kind: Kind, tool: Kind) -> Text {
  if kind == tool { "{name_of(kind)} here" } else { "Pick {name_of(kind)}, then click here" }
}

// A click with the other kind would swap the press, and not take it back.
fn recall(kind: Kind, tool: Kind) -> Text {
  if kind == tool { "Take this back" } else { "Pick {name_of(kind)}, then take this back" }
}

fn name_of(kind: Kind) -> Str {
  if kind == :fold { "Fold" } else { "Unfold" }
}

// ## The line of advice

// The first thing that's in the way of the prize that the player is after, or else what to aim for.
// `best` is the most stars that this game has earned so far.
pub fn line(game: Game, brief: Str, best: Int, saved: Earnings) -> Text {
  prize = saved.advised_prize()
  title = if prize == :stars { "stars" } else { "the rosette" }
  if game.is_free_play {
    return "This is free play, with ribbons of your own choosing. Start over to play for {title}."
  }

  if prize == :stars and best == 3 {
    return "All three stars! Try another garden, or click a spool and send a pattern of your own."
  }

  if game.has_stopped_spool() {
    return "A spool is stopped, which holds back {title}. Click it, and switch Sending on."
  }

  rosette = game.survey.garden.rosette
  if prize == :rosette and game.excess_presses() > 0 {
    return "The rosette allows {rosette.presses} presses, so take {game.excess_presses()} back. It needs {rosette.goal} beads a minute from every loom."
  }

  left = game.seconds_held_back(prize)
  if left > 0 {
    return "{reason_to_wait(game, prize)}: {left.with_noun("second", "seconds")} left."
  }

  match prize {
    :stars if best == 0 => brief
    :stars => "The next star is at {game.survey.garden.goals[best].with_commas()} beads a minute. Look for where the queues begin, and for looms that get tokens."
    :rosette => {
      slowest = game.slowest_loom()
      "The rosette needs {rosette.goal} beads a minute from every loom, with {rosette.presses} presses at most. The slowest is {spots.shapes[slowest]}, at {game.loom_rate(slowest)}."
    }
  }
}

fn reason_to_wait(game: Game, prize: Prize) -> Text {
  match prize {
    :stars => "Stars are held back until every spool has run for a minute"
    :rosette => "The rosette needs a whole minute with every spool running and {game.survey.garden.rosette.presses} presses at most"
  }
}
