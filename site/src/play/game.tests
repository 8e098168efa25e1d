import ../garden/gardens { Rosette }
import ../garden/levels { Level }
import ../rules/ledger { Ledger }
import ../rules/overlap
import ../rules/patterns { Motif }
import ./playing {
  click_merge, click_sockets, loom_rates, place_answer, run_for, socket_numbered, switch_spool,
  take_back_presses,
}
import ./spots

fn most_stars_in(edit game: Game, seconds: Int) -> Int {
  var best = 0
  for _ in 0..seconds * ticks_per_second {
    game.step()
    best = max(best, game.stars())
  }

  best
}

test "a press can be placed, swapped and taken back, but only while there's one in hand" {
  var game = Game(Level.two_bridges.garden())
  empty = game.survey.sockets().filter(socket => game.press_in(socket) is none)
  expect game.presses_in_hand() == 3
  for socket in empty[..3] { expect game.toggle(socket, :fold) }
  expect not game.toggle(empty[3], :fold) and game.press_in(empty[3]) is none
  expect game.toggle(empty[0], :unfold) and game.press_in(empty[0]) == :unfold
  expect game.presses_in_hand() == 0
  expect game.toggle(empty[0], :unfold) and game.press_in(empty[0]) is none
  expect game.presses_in_hand() == 1
}

test "a garden earns no star as it opens, and all three with its answer" {
  set_time_limit(2m)
  var game = Game(each(Level.all).garden())
  for _ in 0..120 {
    run_for(edit game, 1)
    expect game.stars() == 0
  }

  place_answer(edit game)
  expect most_stars_in(edit game, 150) == 3
}

test "the hints' answer earns all three stars from the moment that a garden opens, too" {
  set_time_limit(2m)
  var game = Game(each(Level.all).garden())
  for (socket, kind) in game.answer() {
    if game.press_in(socket) != kind { expect game.toggle(socket, kind) }
  }

  expect most_stars_in(edit game, 150) == 3
}

test "in The Confluence, a lucky twenty seconds doesn't earn the third star" {
  set_time_limit(2m)
  var game = Game(Level.confluence.garden()), best = 0, luckiest = 0
  click_sockets(edit game, :fold, [2, 10, 14])
  click_sockets(edit game, :unfold, [18])
  for _ in 0..600 {
    best = max(best, most_stars_in(edit game, 1))
    luckiest = max(luckiest, game.meter.rate_just_now())
    expect game.meter.beads_a_minute() < 690
  }

  expect best == 2 and luckiest >= 690
}

test "a minute that meets a goal exactly earns its star" {
  island = Level.island.garden()
  game = Game(Garden { ..island, goals: [479, 480, 481] })
  expect game.meter.beads_a_minute() == 480 and game.stars() == 2
}

test "an easier ribbon is woven like any other, but earns no stars" {
  var game = Game(Level.two_bridges.garden())
  place_answer(edit game)
  game.send(0, Motif.seven_and_three.pattern())
  expect not game.is_free_play
  game.send(0, [:pink])
  run_for(edit game, 90)
  expect game.mill.network.ribbons[0].woven.last() == :pink
  expect game.meter.beads_a_minute() > 900 and game.stars() == 0
}

test "in every garden, once the spools stop, each loom weaves exactly the ribbon that was sent" {
  set_time_limit(2m)
  var game = Game(each(Level.all).garden())
  place_answer(edit game)
  run_for(edit game, 30)
  for ribbon in 0..game.mill.spools.size { game.set_running(ribbon, false) }
  run_for(edit game, 180)
  for ribbon, motif in game.survey.garden.motifs {
    sent = game.mill.network.ribbons[ribbon].sent.size
    pattern = motif.pattern()
    expect sent > 50
    expect game.mill.network.ribbons[ribbon].woven
      == List.filled_by(sent, k => pattern[k % pattern.size])
  }
}

test "with a garden's answer in place, no pieces overlap at a merge, a fork or a plain joint" {
  set_time_limit(2m)
  var game = Game(each(Level.all).garden()), tokens_at_merges = 0
  place_answer(edit game)
  meetings =
    overlap.meetings(game.mill.network).filter(meeting => game.press_in(meeting.ending[0]) is none)
  for _ in 0..90 * ticks_per_second {
    game.step()
    for meeting in meetings {
      expect meeting.overlap(game.mill.network) == none
      near = meeting.neighbors(game.mill.network)
      if meeting.ending.size > 1
          and near.count(one => one.distance < 300 and one.length > 100) > 1 {
        tokens_at_merges += 1
      }
    }
  }

  expect tokens_at_merges > 100
}

// A `blink` stops a spool for a few ticks, or for none, as within a pause, and a `dab` puts out a
// seventh press for as long.
type Move =
  | switch(ribbon: u8)
  | blink(ribbon: u8, ticks: u8)
  | press(socket: u8, Kind)
  | dab(ticks: u8)
  | steer(is_top: Bool)
  | start_all
  | wait(ticks: u8)
  | wait_long

type Moves = List<Move> where it.size <= 8

// What an onlooker notes after each tick.
data Note { woven: Int, by_loom: List<Int>, did_all_run: Bool, presses: Int }

fn all_run(game: Game) -> Bool { game.mill.spools.all(spool => spool.is_running) }

fn note_of(game: Game) -> Note {
  Note {
    woven: Ledger.of(game.mill.network).woven,
    by_loom: game.mill.network.ribbons[..4].map(ribbon => ribbon.woven.size),
    did_all_run: all_run(game),
    presses: game.placements().size,
  }
}

// Plays on, and compares the gauge, the stars and the rosette with a plain count of the notes.
// Those begin as the garden opens, which is on a whole second.
fn watch(edit game: Game, edit notes: List<Note>, ticks: Int) {
  for tick in 0..=ticks {
    if tick > 0 {
      game.step()
      notes.push(note_of(game))
    }

    end = (notes.size - 1) / 60 * 60
    if end < 3600 { continue }
    woven = notes[end].woven - notes[end - 3600].woven
    expect game.meter.beads_a_minute() == woven
    expect game.meter.rate_just_now() == 3 * (notes[end].woven - notes[end - 1200].woven)

    is_fair = all_run(game) and notes[end - 3599..].all(note => note.did_all_run)
    met = game.survey.garden.goals.count(goal => woven >= goal)
    expect game.stars() == (if is_fair { met } else { 0 }) and not game.is_free_play

    rates = List.filled_by(4, k => notes[end].by_loom[k] - notes[end - 3600].by_loom[k])
    expect loom_rates(game) == rates and rates.sum() == woven
    is_frugal = game.placements().size <= 6 and notes[end - 3599..].all(note => note.presses <= 6)
    expect game.earns_rosette() == (is_fair and is_frugal and rates.all(rate => rate >= 250))
  }
}

test "however it's played, the gauge, the stars and the rosette are those of a plain count" (
  moves: Moves,
) {
  set_time_limit(5m)

  // The first goal is so low that only a stop can hold it back.
  garden = Level.two_bridges.garden()
  rosette = Rosette { ..garden.rosette, goal: 250, presses: 6 }
  var game =
    Game(Garden { ..garden, opening: garden.answer, presses: 8, goals: [1, 1100, 1140], rosette })
  var notes: List<Note> = [note_of(game)]
  sockets = game.survey.sockets()
  watch(edit game, edit notes, 3600)
  expect game.earns_rosette()
  for move in moves + [:start_all, :wait_long] {
    match move {
      :switch(ribbon) => switch_spool(edit game, ribbon % 4)
      :blink(ribbon, ticks) => {
        game.set_running(ribbon % 4, false)
        watch(edit game, edit notes, ticks % 3)
        game.set_running(ribbon % 4, true)
      }
      :press(socket, kind) => _ = game.toggle(sockets[socket % 16], kind)
      :dab(ticks) => {
        _ = game.toggle(sockets[15], :unfold)
        watch(edit game, edit notes, ticks % 3)
        _ = game.toggle(sockets[15], :unfold)
      }
      :steer(is_top) => click_merge(edit game, if is_top { 0 } else { 1 })
      :start_all => for ribbon in 0..4 { game.set_running(ribbon, true) }
      :wait(ticks) => watch(edit game, edit notes, ticks)
      :wait_long => watch(edit game, edit notes, 61 * 60)
    }
  }

  expect game.stars() > 0
}

test "a spool that's only waiting behind a queue holds no star back" {
  var game = Game(Garden { ..Level.confluence.garden(), goals: [100, 200, 300] }), blocked = 0
  for _ in 0..600 {
    game.step()
    blocked += game.mill.spools.count(spool => spool.busy == 0)
    expect game.stars() == 2
  }

  expect blocked > 600
}

// ## The rosette

// Where each garden's answer for the rosette folds and unfolds, as the page numbers its sockets.
table answer_sockets(level: Level) -> (List<Int>, List<Int>) {
  :two_bridges => ([3, 6], [14, 15])
  :confluence  => ([2, 9, 14], [18])
  :island      => ([2, 3], [13])
  :delta       => ([4, 5, 7, 8], [20, 23])
}

// What each merge does in that answer, from the spools to the looms.
table answer_conduct(level: Level) -> List<Text> {
  :two_bridges => ["keeps runs", "keeps runs"]
  :confluence  => ["favors square", "favors round and square", "favors round, square and diamond"]
  :island      => ["favors round", "takes turns", "takes turns", "takes turns"]
  :delta       => ["keeps runs", "takes turns", "takes turns"]
}

fn place_rosette_presses(edit game: Game, level: Level) {
  take_back_presses(edit game)
  (folds, unfolds) = answer_sockets(level)
  click_sockets(edit game, :fold, folds)
  click_sockets(edit game, :unfold, unfolds)
}

fn steer_for_rosette(edit game: Game, level: Level) {
  for merge, wanted in answer_conduct(level) {
    setting =
      game.survey.settings_for(merge).first_where(one => spots.conduct(game, merge, one) == wanted)
    game.steer(merge, setting else panic("no such setting"))
  }
}

fn earns_rosette_in(edit game: Game, seconds: Int) -> Bool {
  for _ in 0..seconds * ticks_per_second {
    game.step()
    if game.earns_rosette() { return true }
  }

  false
}

// A garden that has already run for a while with its rosette's answer, and asks for this goal.
fn with_rosette_answer(level: Level, goal: Int) -> Game {
  garden = level.garden()
  rosette = Rosette { ..garden.rosette, goal }
  Game(Garden { ..garden, opening: rosette.answer, rosette })
}

test "a garden earns no rosette as it opens, and earns it within 150 seconds with its answer" {
  set_time_limit(2m)
  level = each(Level.all)
  var game = Game(level.garden())
  expect not earns_rosette_in(edit game, each(0, 7, 60))
  place_rosette_presses(edit game, level)
  steer_for_rosette(edit game, level)
  expect earns_rosette_in(edit game, 150)

  known = with_rosette_answer(level, 0)
  expect (known.placements(), known.steering()) == (game.placements(), game.steering())
}

test "in The Confluence, the rosette's presses starve the square loom if the merges take turns" {
  set_time_limit(2m)
  var game = Game(Level.confluence.garden())
  place_rosette_presses(edit game, :confluence)
  expect not earns_rosette_in(edit game, 600)
  expect game.loom_rate(1) < 25
  expect List.filled_by(4, ribbon => game.is_short(ribbon)) == [false, true, false, false]
}

test "a minute in which the slowest loom meets its goal exactly earns the rosette" {
  set_time_limit(2m)
  level = each(Level.all)
  game = with_rosette_answer(level, 0)
  slowest = loom_rates(game).min() else 0
  expect with_rosette_answer(level, slowest).earns_rosette()
  expect not with_rosette_answer(level, slowest + 1).earns_rosette()
}

test "a press too many holds the rosette back for a minute of play, and its tray doesn't" {
  var game = with_rosette_answer(:two_bridges, 165)
  fifth = socket_numbered(game, 1)

  // Within one pause, it costs nothing.
  expect game.earns_rosette() and game.toggle(fifth, :fold)
  expect not game.earns_rosette() and game.toggle(fifth, :fold) and game.earns_rosette()

  expect game.toggle(fifth, :fold) and not earns_rosette_in(edit game, 1)
  expect game.toggle(fifth, :fold) and game.mill.joints[fifth].has_tray
  expect game.excess_presses() == 0 and game.seconds_held_back(:stars) == 0
  expect not earns_rosette_in(edit game, 59) and earns_rosette_in(edit game, 1)
}

test "presses that were out before a garden opened count against its rosette" {
  garden = Level.two_bridges.garden()
  var game = Game(Garden {
    ..garden,
    opening: garden.answer,
    rosette: Rosette { ..garden.rosette, goal: 1 },
  })

  place_rosette_presses(edit game, :two_bridges)
  expect not earns_rosette_in(edit game, 59) and earns_rosette_in(edit game, 1)
}

test "free play earns no rosette" {
  var game = with_rosette_answer(:two_bridges, 1)
  expect game.earns_rosette()
  game.send(0, [:pink])
  expect not game.earns_rosette() and not earns_rosette_in(edit game, 90)
}
