// What the settings of a merge do in a game.
import ../garden/gardens { Garden, Setup }
import ../garden/levels { Level }
import ../rules/beads { Color, Run }
import ../rules/mill { Setting }
import ../rules/patterns { Motif }
import ./game { Game }
import ./playing { click_merge, click_sockets, loom_rates, run_for, take_back_presses }

const top = 0
const round = 0
const diamond = 2

fn settled_keeping_runs() -> Game {
  var game = Game(Level.two_bridges.garden())
  take_back_presses(edit game)
  click_merge(edit game, top)
  expect game.survey.merges[top].at.y == 12 and game.setting_of(top) == :keep_runs
  run_for(edit game, 120)
  game
}

// The piece whose nose is over the line at a merge.
fn crossing(game: Game, merge: Size = top) -> Run? {
  for track in game.survey.merges[merge].tracks {
    stretch = game.mill.network.stretches[track]
    front = stretch.pieces.first() else continue
    if front.nose() > stretch.length - 150 { return front.run }
  }

  none
}

// Plays until another piece has gone over the line, and returns it.
fn next_over(edit game: Game, merge: Size = top) -> Run {
  tracks = copy game.survey.merges[merge].tracks
  loop {
    was_clear = crossing(game, merge) is none
    game.step()
    has_left = tracks.any(track => game.mill.joints[track].passed?.tick == game.mill.tick)
    if (was_clear or has_left) and crossing(game, merge) is some(run) { return run }
  }
}

// The next pieces over the line, gathered into runs, but for the first and the last.
fn runs_over(edit game: Game, pieces: Int) -> List<Run> {
  var runs = List<Run>()
  for _ in 0..pieces {
    bead = next_over(edit game)
    if runs.last() is some(last) and last.can_join(bead) {
      runs[runs.size - 1].count += 1
    } else {
      runs.push(bead)
    }
  }

  runs[1..runs.size - 1]
}

test "a merge that keeps runs lets seven blue over together, and cuts violet after twelve" {
  var game = settled_keeping_runs()
  expect game.meter.beads_a_minute() == 480 and not game.is_free_play
  expect game.presses_in_hand() == 6

  runs = runs_over(edit game, 600)
  for k in 1..runs.size { expect runs[k].ribbon != runs[k - 1].ribbon }
  rounds = runs.filter(run => run.ribbon == round).map(run => (run.color, Int(run.count)))
  expect Set.of(rounds) == Set.of([(Color.blue, 7), (Color.red, 3)])
  diamonds = runs.filter(run => run.ribbon == diamond)
  expect diamonds.all(run => run.count <= 12)
  expect diamonds.count(run => run.color == :violet and run.count == 12) >= 2
}

test "a favored ribbon gets three quarters of the bridge, and the other all of it once that stops" {
  var game = settled_keeping_runs()
  click_merge(edit game, top)
  expect game.setting_of(top) == :favor(round)
  run_for(edit game, 120)
  expect loom_rates(game) == [180, 120, 60, 120]

  game.set_running(round, false)
  run_for(edit game, 120)
  expect loom_rates(game) == [0, 120, 240, 120]
}

test "clicking all the way round doesn't give a turn twelve more pieces" {
  var game = settled_keeping_runs(), violets = 0
  violet = Run { ribbon: diamond, color: :violet }
  track = game.survey.merges[top].tracks[1]

  // A long run is one that has three more violet diamonds behind the tenth.
  while violets != 10
      or not game.mill.network.stretches[track].pieces[..4].all(piece => piece.run == violet) {
    violets = if next_over(edit game) == violet { violets + 1 } else { 0 }
    expect game.seconds() < 300
  }

  for _ in 0..5 { click_merge(edit game, top) }
  expect game.setting_of(top) == :keep_runs
  expect List.filled_by(3, _ => Int(next_over(edit game).ribbon)) == [diamond, diamond, round]
}

test "a new setting ends a turn that's already too long for it, once its piece has crossed" {
  var game = settled_keeping_runs(), blues = 0
  (setting, crossed, more) = each(
    (Setting.take_turns, 1, 0),
    (Setting.favor(round), 1, 2),
    (Setting.favor(round), 5, 0),
    (Setting.favor(diamond), 2, 0),
  )
  while next_over(edit game).ribbon == round {}
  while blues < crossed {
    blues = if next_over(edit game).color == :blue { blues + 1 } else { 0 }
  }

  game.steer(top, setting)
  for _ in 0..more { expect next_over(edit game).ribbon == round }
  expect next_over(edit game).ribbon == diamond
}

test "a garden runs with its merges' settings before it opens, and ignores one that can't be" {
  var game = settled_keeping_runs()
  click_merge(edit game, top)
  garden = Garden { ..Level.two_bridges.garden(), opening: Setup { steering: game.steering() } }
  reopened = Game(garden)
  expect reopened.steering() == game.steering()
  expect reopened.mill.network.ribbons[round].woven.size
    > 2 * reopened.mill.network.ribbons[diamond].woven.size

  game.steer(top, :favor(1))
  expect game.setting_of(top) == :favor(round)
}

// ## Even shares

const seven_blue = Run { ribbon: round, color: :blue, count: 7 }
const three_red = Run { ribbon: round, color: :red, count: 3 }

fn is_about(rate: Int, expected: Int) -> Bool { (rate - expected).abs() <= 3 }

// Two Bridges, where the round beads are folded and the diamond ones are loose.
fn settled_with_loose_diamonds() -> Game {
  var game = Game(Level.two_bridges.garden())
  click_sockets(edit game, :fold, [5])
  expect game.presses_in_hand() == 4
  run_for(edit game, 120)
  game
}

fn settled_sharing() -> Game {
  var game = settled_with_loose_diamonds()
  game.steer(top, :even_shares)
  run_for(edit game, 120)
  game
}

fn expect_loose_diamonds(edit game: Game, beads: Int) {
  for _ in 0..beads {
    run = next_over(edit game)
    expect run.ribbon == diamond and run.count == 1
  }
}

test "with even shares, seven diamond beads follow seven blue, and three follow three red" {
  var game = settled_sharing()
  expect is_about(game.loom_rate(round), 170) and is_about(game.loom_rate(diamond), 170)

  while next_over(edit game) != seven_blue {}
  for _ in 0..30 {
    expect_loose_diamonds(edit game, 7)
    expect next_over(edit game) == three_red
    expect_loose_diamonds(edit game, 3)
    expect next_over(edit game) == seven_blue
  }
}

test "clicking all the way round doesn't give a turn its share again" {
  var game = settled_sharing()
  while next_over(edit game) != seven_blue {}
  expect_loose_diamonds(edit game, 2)
  for _ in 0..5 { click_merge(edit game, top) }
  expect game.setting_of(top) == :even_shares
  expect_loose_diamonds(edit game, 5)
  expect next_over(edit game) == three_red
}

test "even shares never wait for a track whose spool is stopped" {
  var game = settled_sharing()
  game.set_running(diamond, false)
  run_for(edit game, 120)
  expect game.loom_rate(round) > 255

  game.set_running(diamond, true)
  game.set_running(round, false)
  run_for(edit game, 120)
  expect is_about(game.loom_rate(diamond), 240)
}

test "a token that's crossing when a merge is set to even shares counts toward the share" {
  var game = settled_with_loose_diamonds()
  while next_over(edit game) != seven_blue {}
  game.steer(top, :even_shares)
  expect_loose_diamonds(edit game, 7)
  expect next_over(edit game) == three_red
}

test "so does one that crossed under another setting, and so do the turn's earlier beads" {
  var game = settled_sharing()
  while next_over(edit game) != seven_blue {}
  game.steer(top, :favor(diamond))
  expect_loose_diamonds(edit game, 3)
  game.steer(top, :even_shares)
  expect_loose_diamonds(edit game, 4)
  expect next_over(edit game) == three_red
}

test "at a merge of three tracks, a token of seven is followed by seven from each of the others" {
  (square, hexagon, clover) = (1, 3, 4)
  var game = Game(Level.delta.garden())
  merge = game.survey.merges.find_where(one => one.tracks.size == 3) else panic("no such merge")
  game.send(square, Motif.seven_and_three.pattern())
  run_for(edit game, 120)
  click_sockets(edit game, :fold, [3])
  click_sockets(edit game, :unfold, [18])
  run_for(edit game, 120)
  for (ribbon, rate) in [(square, 200), (hexagon, 40), (clover, 40)] {
    expect is_about(game.loom_rate(ribbon), rate)
  }

  game.steer(merge, :even_shares)
  run_for(edit game, 120)
  for ribbon in [square, hexagon, clover] { expect is_about(game.loom_rate(ribbon), 99) }
  for _ in 0..20 {
    while next_over(edit game, merge).count != 7 {}
    after = List.filled_by(14, _ => next_over(edit game, merge))
    (hexagons, clovers) = (List.filled(7, hexagon), List.filled(7, clover))
    expect [hexagons + clovers, clovers + hexagons].has(after.map(run => Int(run.ribbon)))
    expect after.all(run => run.count == 1) and next_over(edit game, merge).ribbon == square
  }
}
