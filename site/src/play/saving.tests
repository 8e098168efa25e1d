// What a folding press's card says that it saves.
import ../garden/levels { Level }
import ../rules/patterns { Motif }
import ./game { Game }
import ./spots { Spot }

const just_begun = "It has only just begun."
const too_few = "Too few beads have passed lately to tell."
const almost_nothing = "It's saving almost nothing, since hardly any runs reach it."

fn figure(percent: Int) -> Text {
  "What leaves it takes {percent}% of the track that loose beads would."
}

fn figures(least: Int, most: Int) -> List<Text> {
  List.filled_by(most - least + 1, k => figure(least + k))
}

fn run_for(edit game: Game, seconds: Int) {
  for _ in 0..seconds * 60 { game.step() }
}

fn socket_numbered(game: Game, number: Int) -> Size {
  game.survey.sockets().first_where(socket => Spot.socket(socket).name(game) == "Socket {number}")
    else panic("no such socket")
}

fn verdict_at(game: Game, socket: Size) -> Text { Spot.socket(socket).card(game).lines[2] }

// Plays for five minutes, and reads the card each second once the first few have gone by.
fn expect_after(edit game: Game, seconds: Int, socket: Size, verdicts: [Text]) {
  run_for(edit game, seconds)
  for _ in seconds..300 {
    verdict = verdict_at(game, socket)
    expect verdicts.has(verdict)
    run_for(edit game, 1)
  }
}

test "a card follows the merge before its press, from keeping runs to taking turns and back" {
  set_time_limit(2m)
  var game = Game(Level.two_bridges.garden())
  (socket, merge) = (socket_numbered(game, 11), 1)
  expect Spot.merge(merge).name(game) == "Merge of square and hexagon beads"
  expect game.toggle(socket, :fold)
  game.steer(merge, :keep_runs)
  run_for(edit game, 300)
  expect figures(34, 41).has(verdict_at(game, socket))

  game.steer(merge, :take_turns)
  expect_after(edit game, 70, socket, [almost_nothing])
  game.steer(merge, :keep_runs)
  expect_after(edit game, 70, socket, figures(34, 41))
}

test "a card has a figure as its garden opens, and loses it once its spool sends Checks" {
  set_time_limit(2m)
  var game = Game(Level.two_bridges.garden())
  socket = socket_numbered(game, 1)
  expect figures(43, 50).has(verdict_at(game, socket))
  run_for(edit game, 300)
  game.send(0, Motif.checks.pattern())
  expect_after(edit game, 70, socket, [almost_nothing])
}

test "a press whose spool has stopped can't tell, and starts afresh when it's placed again" {
  set_time_limit(2m)
  var game = Game(Level.two_bridges.garden())
  socket = socket_numbered(game, 1)
  game.set_running(0, false)
  expect_after(edit game, 90, socket, [too_few])
  for _ in 0..2 { expect game.toggle(socket, :fold) }
  expect_after(edit game, 0, socket, [just_begun])
}
