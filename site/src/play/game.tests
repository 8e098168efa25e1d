import ../garden/levels { Level }
import ../rules/overlap
import ../rules/patterns { Motif }
import ./spots { Spot }

fn run_for(edit game: Game, seconds: Int) {
  for _ in 0..seconds * ticks_per_second { game.step() }
}

fn most_stars_in(edit game: Game, seconds: Int) -> Int {
  var best = 0
  for _ in 0..seconds * ticks_per_second {
    game.step()
    best = max(best, game.stars())
  }

  best
}

fn socket_numbered(game: Game, number: Int) -> Size {
  game.survey.sockets().first_where(socket => Spot.socket(socket).name(game) == "Socket {number}")
    else panic("no such socket")
}

fn place_answer(edit game: Game) {
  for socket in game.survey.sockets() {
    if game.press_in(socket) is some(kind) { expect game.toggle(socket, kind) }
  }

  for (socket, kind) in game.answer() { expect game.toggle(socket, kind) }
}

test "a press can be placed, swapped and taken back, but only while there's one in hand" {
  var game = Game(Level.two_bridges.garden())
  empty = game.survey.sockets().filter(socket => game.press_in(socket) is none)
  expect game.presses_in_hand() == 3
  for socket in empty[..3] { expect game.toggle(socket, :fold) }
  expect not game.toggle(empty[3], :fold) and game.press_in(empty[3]) is none
  expect game.toggle(empty[0], :unfold) and game.press_in(empty[0]) == :unfold
  expect game.presses_in_hand() == 0
  expect game.toggle(empty[0], :unfold) and game.press_in(empty[0]) is none
  expect game.presses_in_hand() == 1
}

test "a garden earns no star as it opens, and all three with its answer" {
  set_time_limit(2m)
  var game = Game(each(Level.all).garden())
  for _ in 0..120 {
    run_for(edit game, 1)
    expect game.stars() == 0
  }

  place_answer(edit game)
  expect most_stars_in(edit game, 150) == 3
}

test "the hints' answer earns all three stars from the moment that a garden opens, too" {
  set_time_limit(2m)
  var game = Game(each(Level.all).garden())
  for (socket, kind) in game.answer() {
    if game.press_in(socket) != kind { expect game.toggle(socket, kind) }
  }

  expect most_stars_in(edit game, 150) == 3
}

test "in The Confluence, a lucky twenty seconds doesn't earn the third star" {
  set_time_limit(2m)
  var game = Game(Level.confluence.garden()), best = 0, luckiest = 0
  for number in [2, 10, 14] { expect game.toggle(socket_numbered(game, number), :fold) }
  expect game.toggle(socket_numbered(game, 18), :unfold)
  for _ in 0..600 {
    best = max(best, most_stars_in(edit game, 1))
    luckiest = max(luckiest, game.meter.rate_just_now())
    expect game.meter.beads_a_minute() < 690
  }

  expect best == 2 and luckiest >= 690
}

test "a minute that meets a goal exactly earns its star" {
  island = Level.island.garden()
  game = Game(Garden { ..island, goals: [479, 480, 481] })
  expect game.meter.beads_a_minute() == 480 and game.stars() == 2
}

test "an easier ribbon is woven like any other, but earns no stars" {
  var game = Game(Level.two_bridges.garden())
  place_answer(edit game)
  game.send(0, Motif.seven_and_three.pattern())
  expect not game.is_free_play
  game.send(0, [:pink])
  run_for(edit game, 90)
  expect game.mill.network.ribbons[0].woven.last() == :pink
  expect game.meter.beads_a_minute() > 900 and game.stars() == 0
}

test "in every garden, once the spools stop, each loom weaves exactly the ribbon that was sent" {
  set_time_limit(2m)
  var game = Game(each(Level.all).garden())
  place_answer(edit game)
  run_for(edit game, 30)
  for ribbon in 0..game.mill.spools.size { game.set_running(ribbon, false) }
  run_for(edit game, 180)
  for ribbon, motif in game.survey.garden.motifs {
    sent = game.mill.network.ribbons[ribbon].sent.size
    pattern = motif.pattern()
    expect sent > 50
    expect game.mill.network.ribbons[ribbon].woven
      == List.filled_by(sent, k => pattern[k % pattern.size])
  }
}

test "with a garden's answer in place, no pieces overlap at a merge, a fork or a plain joint" {
  set_time_limit(2m)
  var game = Game(each(Level.all).garden()), tokens_at_merges = 0
  place_answer(edit game)
  meetings =
    overlap.meetings(game.mill.network).filter(meeting => game.press_in(meeting.ending[0]) is none)
  for _ in 0..90 * ticks_per_second {
    game.step()
    for meeting in meetings {
      expect meeting.overlap(game.mill.network) == none
      near = meeting.neighbors(game.mill.network)
      if meeting.ending.size > 1
          and near.count(one => one.distance < 300 and one.length > 100) > 1 {
        tokens_at_merges += 1
      }
    }
  }

  expect tokens_at_merges > 100
}
