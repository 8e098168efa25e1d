import ../garden/gardens { Garden }
import ../garden/levels { Level }
import ../play/spots { Spot }
import ../rules/ledger { Ledger }
import ../rules/overlap { Meeting, Neighbor }
import ../rules/press { Kind }
import ./looms

test "each press's dial shows its wait and what's left of that, and its window what it holds" {
  var game = Game(Level.two_bridges.garden()), running_down = 0
  for _ in 0..600 {
    game.step()
    shown = machines(game)
    expect shown.size == 3
    for machine in shown {
      socket = game.survey.nearest_socket(machine.at) else panic("no socket")
      working = game.mill.joints[socket].press else panic("no press")
      held = game.mill.network.stretches[socket].hopper?.count else 0
      expect Int(machine.held.count) == held
        and machine.model == (if working.kind == :fold { Model.folder } else { Model.unfolder })
      if working.kind == :unfold { continue }

      // The whole dial is two and a half seconds.
      wait = min(0.25 + 0.15 * F32(working.queue), 2.5)
      left: F32 = if held == 0 { 0 } else { max(wait - F32(working.waited) / 60, 0) }
      expect (machine.allowed * 2.5 - wait).abs() < 0.001
        and (machine.left * 2.5 - left).abs() < 0.001
      if 0 < left < wait { running_down += 1 }
    }
  }

  expect running_down > 100
}

// How many beads the picture shows on the tracks, and in the windows of machines and looms.
fn beads_shown(game: Game) -> Int {
  pieces.sprites(game).sum(sprite => Int(sprite.look.count))
    + machines(game).sum(machine => Int(machine.held.count))
    + looms.looms(game, true).sum(loom => Int(loom.held.count))
}

// Whether a window's shader paints a token, which is wider than a bead and has no waist as a pair
// has.
fn shows_token(held: Look) -> Bool {
  [vec2(0.8, 0), vec2(0, 0.6)].all(at => {
    var coat = Paint(at, vec2(1, 0), 0.01)
    held.paint_in_window(edit coat, at)
    coat.color.a > 0.5
  })
}

// How many of the beads in the picture are on tokens.
fn beads_shown_on_tokens(game: Game) -> Int {
  windows =
    machines(game).map(machine => machine.held) + looms.looms(game, true).map(loom => loom.held)
  tokens = pieces.sprites(game).map(sprite => sprite.look).filter(look => look.length > 1)
    + windows.filter(shows_token)
  tokens.sum(look => Int(look.count))
}

fn expect_ledger_to_match_picture(game: Game) {
  (ledger, on_tokens) = (Ledger.of(game.mill.network), beads_shown_on_tokens(game))
  expect (ledger.loose, ledger.folded) == (beads_shown(game) - on_tokens, on_tokens)
}

fn beads_on_the_way(game: Game) -> Int {
  game.mill.network.ribbons.sum(ribbon => ribbon.sent.size - ribbon.woven.size)
}

// Two pieces that overlap at a joint where no machine is drawn over them.
fn overlap_in_view(game: Game, meetings: [Meeting]) -> (Neighbor, Neighbor)? {
  covered = machines(game).map(machine => machine.at)
  meetings
    .filter(meeting => not covered.has(game.survey.joint_at(meeting.ending[0])))
    .filter_map(meeting => meeting.overlap(game.mill.network))
    .first()
}

test "a press that's taken from a jam leaves no bead out of sight, and no pile on the track" {
  var game = Game(Level.confluence.garden())
  socket = game.survey.nearest_socket(vec2(32, 43)) else panic("no socket")
  expect game.toggle(socket, :fold)
  while game.mill.network.stretches[socket].hopper?.count != 22 and game.seconds() < 60 {
    game.step()
  }

  expect game.mill.network.stretches[socket].hopper?.count == 22
  expect game.toggle(socket, :fold) and game.presses_in_hand() == 5
  expect machines(game).map(machine => machine.model) == [:tray]
  expect Spot.socket(socket).card(game).lines[0].starts_with("Holding 22 ")
  meetings = overlap.meetings(game.mill.network)
  for _ in 0..30 * 60 {
    expect beads_shown(game) == beads_on_the_way(game)
    expect overlap_in_view(game, meetings) == none
    game.step()
  }

  expect machines(game).is_empty()
}

data Click { socket: u8, kind: Kind, ticks_after: u8 }
type Clicks = List<Click> where it.size <= 6

test "however presses come and go, the picture has every bead, and no two pieces overlap in it" (
  level: Level,
  clicks: Clicks,
) {
  set_time_limit(5m)
  garden = level.garden()
  var game = Game(Garden { ..garden, opening: garden.answer })
  (meetings, sockets) = (overlap.meetings(game.mill.network), game.answer().map(one => one.0))
  for click in clicks {
    _ = game.toggle(sockets[click.socket % sockets.size], click.kind)
    for _ in 0..=click.ticks_after / 8 {
      expect beads_shown(game) == beads_on_the_way(game)
      expect_ledger_to_match_picture(game)
      expect overlap_in_view(game, meetings) == none
      for _ in 0..8 { game.step() }
    }
  }
}

test "the ledger agrees with the picture while a pair is in a press, a tray or a loom" {
  var game = Game(Level.two_bridges.garden()), models = Set<Model>(), in_looms = 0
  while game.seconds() < 60 {
    game.step()

    // After half a minute, each press is taken back as soon as it holds a pair.
    for socket in game.survey.sockets() {
      kind = game.press_in(socket) else continue
      held = game.mill.network.stretches[socket].hopper
      if game.seconds() > 30 and held?.count == 2 { expect game.toggle(socket, kind) }
    }

    expect_ledger_to_match_picture(game)
    in_looms += looms.looms(game, true).count(loom => loom.held.count == 2)
    for machine in machines(game) {
      if machine.held.count == 2 { models.add(machine.model) }
    }
  }

  expect models.size == 3 and in_looms > 0
}
