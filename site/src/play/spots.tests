import shading { vec2 }
import ../garden/levels { Level }
import ./playing { run_for }

test "a click finds the spot that it's on or beside, and nothing out on the gravel" {
  game = Game(each(Level.all).garden())
  for spot in all(game) { expect near(game, spot.place(game) + vec2(1.2, -1)) == spot }
  expect near(game, vec2(14, 0)) is none
  expect Set.of(all(game).map(spot => spot.name(game))).size == all(game).size
}

test "a click within a flagstone's reach goes to it, unless it's at the very middle of a merge" {
  set_time_limit(2m)
  game = Game(each(Level.all).garden())
  for index, merge in game.survey.merges {
    for across in -20..=20 {
      for down in -20..=20 {
        offset = vec2(F32(across), F32(down)) * 0.21
        socket = game.survey.nearest_socket(merge.at + offset) else panic("no socket")
        to_socket = (game.survey.joint_at(socket) - merge.at - offset).length()
        found = near(game, merge.at + offset)
        if to_socket <= 2.5 or (to_socket < 3.5 and offset.length() >= 0.8) {
          expect found == :socket(socket)
        } else if offset.length() < 3 {
          expect found == :merge(index)
        }
      }
    }
  }
}

test "a track that carries several ribbons is favored once, and named for them all" {
  game = Game(Level.confluence.garden())
  expect Spot.merge(2).name(game) == "Merge of round, square, diamond and hexagon beads"
  expect game.survey.settings_for(2).map(setting => conduct(game, 2, setting)) == [
    "takes turns",
    "keeps runs",
    "favors round, square and diamond",
    "favors hexagon",
    "gives even shares",
  ]
}

// A folding press that has just passed on pieces with these counts, one in each tick.
fn having_passed(counts: [Int]) -> Press {
  var working = Press { kind: :fold, beads_out: counts.sum() }
  for count in counts {
    working.lately.record(Run { ribbon: 0, color: :blue, count })
  }

  working
}

test "a folding press says what it holds, why it's waiting and what it has saved" {
  working = Press { ..having_passed(List.filled(20, 5)), queue: 5 }
  expect press_card(working, Run { ribbon: 0, color: :blue, count: 7 }).lines == [
    "Holding 7 blue.",
    "5 queued beyond it, so it waits 1.00 s for a run to go on.",
    "What leaves it takes 44% of the track that loose beads would.",
  ]

  expect press_card(having_passed(List.filled(100, 1)), none).lines == [
    "Holding nothing.",
    "The track beyond is clear, so it waits 0.25 s for a run to go on.",
    "It's saving almost nothing, since hardly any runs reach it.",
  ]
}

test "a card needs twenty beads, and forgets each piece just sixty seconds after it left" {
  expect verdict(having_passed([19])) == "It has only just begun."
  var working = having_passed([1, 19])
  for _ in 0..3598 { working.lately.record(none) }
  expect verdict(working) == "What leaves it takes 19% of the track that loose beads would."
  working.lately.record(none)
  expect verdict(working) == "Too few beads have passed lately to tell."
}

test "a card gives a figure below 90%, and none from there up" {
  expect verdict(having_passed([5] + List.filled(22, 1)))
    == "What leaves it takes 89% of the track that loose beads would."
  expect verdict(having_passed([5] + List.filled(23, 1)))
    == "It's saving almost nothing, since hardly any runs reach it."
}

test "a loom complains when tokens reach it, and not otherwise" {
  var game = Game(Level.two_bridges.garden())
  expect loom_lines(game, 0).size == 2
  _ = game.toggle(game.survey.nearest_socket(vec2(52, 12)) else 0, :unfold)
  var complaints = 0
  for _ in 0..600 {
    game.step()
    complaints += loom_lines(game, 0).size - 2
  }

  expect complaints > 300
}

// The wait that a folding press's card gives, in hundredths of a second.
fn wait_on_card(game: Game, socket: Size) -> Int {
  line = Spot.socket(socket).card(game).lines[1]
  figure = line.words().list().first_where(word => word.has('.')) else panic("no wait is given")
  (figure.utf8_lossy().replace(".", "")).to_int() else panic("that isn't a number")
}

test "in a jammed garden, a press whose spool stops waits just as long as its card says" {
  var game = Game(Level.two_bridges.garden()), waits = Set<Int>()
  socket = game.survey.nearest_socket(vec2(14, 40)) else panic("no socket")
  expect game.toggle(socket, :fold)
  game.send(3, [:gold])
  game.set_running(3, false)
  run_for(edit game, 20)

  // Now that its old beads have gone, this spool sends short runs. The other keeps the bridge
  // jammed at first, and then lets it clear.
  for round in 0..12 {
    game.set_running(1, round < 6)
    var idle_ticks = 0
    for tick in 0..300 {
      game.set_running(3, tick < 45)
      before = game.mill.network.stretches[socket].hopper?.count else 0
      game.step()
      after = game.mill.network.stretches[socket].hopper?.count else 0
      idle_ticks = if after > before { 0 } else { idle_ticks + 1 }
      if before < 3 { continue }

      wait = wait_on_card(game, socket)
      expect (after == 0) == (idle_ticks * 100 >= wait * ticks_per_second)
      if after == 0 { waits.add(wait) }
    }
  }

  expect waits.has(25) and waits.keys().any(wait => wait >= 130)
}

test "a press that holds nothing still says what's beyond it, from the moment that it's placed" {
  var game = Game(Level.two_bridges.garden())
  socket = game.survey.nearest_socket(vec2(14, 40)) else panic("no socket")
  expect game.toggle(socket, :fold)
  expect Spot.socket(socket).card(game).lines[0] == "Holding nothing."
  expect wait_on_card(game, socket) == 250

  for ribbon in 0..4 { game.set_running(ribbon, false) }
  run_for(edit game, 60)
  for index in game.survey.sockets().filter(index => game.press_in(index) == :fold) {
    expect Spot.socket(index).card(game).lines[1].starts_with("The track beyond is clear")
  }
}

test "the cards of a spool, a loom and an unfolding press give their own ribbon's counts" {
  game = Game(Level.two_bridges.garden())
  for ribbon, record in game.mill.network.ribbons[..4] {
    (sent, woven) = (record.sent.size, record.woven.size)
    expect 0 < woven < sent < 1000
    expect Spot.spool(ribbon).card(game).lines[0] == "{sent} sent."
    expect Spot.loom(ribbon).card(game).lines[0] == "{woven} woven, and {sent - woven} on the way."
  }

  unfolding = Press { kind: :unfold, beads_out: 12 }
  expect press_card(unfolding, Run { ribbon: 0, color: :red, count: 3 }).lines
    == ["Holding 3 red.", "12 beads let out so far."]
}

test "a press doesn't call the track clear while a piece stands waiting at the loom beyond it" {
  var game = Game(Level.two_bridges.garden()), ticks_stood = 0
  (socket, loom) =
    (game.survey.nearest_socket(vec2(67, 6)) else panic("no socket"), game.loom_stretch(0))
  expect game.toggle(socket, :fold)
  for _ in 0..20 * ticks_per_second {
    before = copy game.mill.network.stretches[loom].pieces
    game.step()
    after = game.mill.network.stretches[loom].pieces
    if after.size != before.size or after.is_empty() or after[0].at != before[0].at { continue }
    expect not Spot.socket(socket).card(game).lines[1].starts_with("The track beyond is clear")
    ticks_stood += 1
  }

  expect ticks_stood > 60
}
