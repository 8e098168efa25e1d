// What a folding press's card says that it saves.
import ../garden/gardens { Garden, Setup }
import ../garden/levels { Level }
import ../rules/patterns { Motif }
import ../rules/press { Kind }
import ./game { Game }
import ./playing { click_merge, run_for, socket_numbered, switch_spool }
import ./spots { Spot }

const just_begun = "It has only just begun."
const too_few = "Too few beads have passed lately to tell."
const almost_nothing = "It's saving almost nothing, since hardly any runs reach it."

fn figure(percent: Int) -> Text {
  "What leaves it takes {percent}% of the track that loose beads would."
}

fn figures(least: Int, most: Int) -> List<Text> {
  List.filled_by(most - least + 1, k => figure(least + k))
}

fn verdict_at(game: Game, socket: Size) -> Text { Spot.socket(socket).card(game).lines[2] }

// Plays for five minutes, and reads the card each second once the first few have gone by.
fn expect_after(edit game: Game, seconds: Int, socket: Size, verdicts: [Text]) {
  run_for(edit game, seconds)
  for _ in seconds..300 {
    verdict = verdict_at(game, socket)
    expect verdicts.has(verdict)
    run_for(edit game, 1)
  }
}

test "a card follows the merge before its press, from keeping runs to taking turns and back" {
  set_time_limit(2m)
  var game = Game(Level.two_bridges.garden())
  (socket, merge) = (socket_numbered(game, 11), 1)
  expect Spot.merge(merge).name(game) == "Merge of square and hexagon beads"
  expect game.toggle(socket, :fold)
  game.steer(merge, :keep_runs)
  run_for(edit game, 300)
  expect figures(34, 41).has(verdict_at(game, socket))

  game.steer(merge, :take_turns)
  expect_after(edit game, 70, socket, [almost_nothing])
  game.steer(merge, :keep_runs)
  expect_after(edit game, 70, socket, figures(34, 41))
}

test "a card has a figure as its garden opens, and loses it once its spool sends Checks" {
  set_time_limit(2m)
  var game = Game(Level.two_bridges.garden())
  socket = socket_numbered(game, 1)
  expect figures(43, 50).has(verdict_at(game, socket))
  run_for(edit game, 300)
  game.send(0, Motif.checks.pattern())
  expect_after(edit game, 70, socket, [almost_nothing])
}

test "a press whose spool has stopped can't tell, and starts afresh when it's placed again" {
  set_time_limit(2m)
  var game = Game(Level.two_bridges.garden())
  socket = socket_numbered(game, 1)
  game.set_running(0, false)
  expect_after(edit game, 90, socket, [too_few])
  for _ in 0..2 { expect game.toggle(socket, :fold) }
  expect_after(edit game, 0, socket, [just_begun])
}

// What an onlooker notes of a piece that leaves a press.
data Note { tick: Int, beads: Int }

// The card that a press should have, from the notes taken since it was placed.
fn verdict_from(notes: [Note], now: Int) -> Text {
  if notes.sum(note => note.beads) < 20 { return just_begun }
  minute = notes.filter(note => now - note.tick < 3600).map(note => note.beads)
  if minute.sum() < 20 { return too_few }
  track = minute.count(beads => beads == 1) * 100
    + minute.count(beads => 1 < beads < 10) * 220
    + minute.count(beads => beads >= 10) * 280
  if track < 90 * minute.sum() { figure(track / minute.sum()) } else { almost_nothing }
}

// Plays on, and compares every folding press's card with the notes, a few times a second.
fn watch(edit game: Game, edit notes: [List<Note>], ticks: Int) {
  for tick in 0..=ticks {
    if tick > 0 { game.step() }
    for socket, joint in game.mill.joints {
      if joint.press?.kind != :fold { continue }
      if tick > 0 and joint.passed is some(last) and last.tick == game.mill.tick {
        notes[socket].push(Note { tick: last.tick, beads: last.run.count })
      }

      if tick % 17 == 0 {
        expect verdict_at(game, socket) == verdict_from(notes[socket], game.mill.tick)
      }
    }
  }
}

type Move =
  | press(socket: u8, Kind)
  | steer(merge: u8)
  | send(ribbon: u8, Motif)
  | switch(ribbon: u8)
  | wait(ticks: u8)
  | wait_long

type Moves = List<Move> where it.size <= 10

test "however a garden is played, each card goes by just the last minute of its own press" (
  level: Level,
  moves: Moves,
) {
  set_time_limit(5m)

  // The presses are placed once it's open, so that the onlooker sees all that they pass.
  var game = Game(Garden { ..level.garden(), opening: Setup {}, presses: 99 })
  var notes = List.filled(game.mill.joints.size, List<Note>())
  (sockets, ribbons) = (game.survey.sockets(), game.mill.spools.size)
  for k in 0..sockets.size by 2 { expect game.toggle(sockets[k], :fold) }
  for move in [Move.wait_long] + moves + [:wait_long] {
    match move {
      :press(pick, kind) => {
        socket = sockets[pick % sockets.size]
        expect game.toggle(socket, kind)
        notes[socket].clear()
      }
      :steer(pick) => click_merge(edit game, pick % game.survey.merges.size)
      :send(pick, motif) => game.send(pick % ribbons, motif.pattern())
      :switch(pick) => switch_spool(edit game, pick % ribbons)
      :wait(ticks) => watch(edit game, edit notes, ticks)
      :wait_long => watch(edit game, edit notes, 70 * 60)
    }
  }
}
