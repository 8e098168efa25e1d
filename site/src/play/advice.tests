import ../garden/gardens { Garden, Setup }
import ../garden/levels { Level }
import ./playing { click_merge, run_for }

// The player only picks another kind when they're told to, and each click does what was said.
fn follow_hints(edit game: Game, first_tool: Kind, prize: Prize, seconds_a_step: Int) {
  var tool = first_tool
  for _ in 0..20 {
    next = hint(game, tool, prize) else break
    if next.label.starts_with("Pick Fold,") { tool = :fold }
    if next.label.starts_with("Pick Unfold,") { tool = :unfold }
    if next.spot is :merge(merge) {
      for _ in 0..5 {
        if next.label == "Click until it {spots.conduct(game, merge, game.setting_of(merge))}" {
          break
        }

        click_merge(edit game, merge)
      }

      expect hint(game, tool, prize) != next
    } else {
      :socket(socket) = next.spot else panic("a hint is at a merge or a socket")
      expect game.toggle(socket, tool)
      expect game.press_in(socket) == (if next.label.ends_with("back") { none } else { some(tool) })
    }

    run_for(edit game, seconds_a_step)
  }

  expect hint(game, :fold, prize) is none
}

test "from any arrangement, doing as the hints say leads to the answer" {
  set_time_limit(2m)
  var game = Game(each(Level.all).garden())
  (wrong, prize) = (each(Kind.all), each(Prize.all))
  for socket in game.survey.sockets().reversed() { _ = game.toggle(socket, wrong) }
  gives_even_shares = each(false, true)
  for merge in 0..game.survey.merges.size {
    game.steer(
      merge,
      if gives_even_shares { :even_shares } else { game.survey.settings_for(merge)[3] },
    )
  }

  follow_hints(edit game, each(Kind.all), prize, 0)
  expect game.answer(prize: prize).all(((socket, kind)) => game.press_in(socket) == kind)
  expect game.placements().size == game.answer(prize: prize).size
  steered = game.steering().filter(one => one.setting != :take_turns)
  expect steered == (if prize == :stars { [] } else { game.survey.garden.rosette.answer.steering })
}

test "from three stars, a player who follows the hints at any pace earns the rosette" {
  set_time_limit(2m)
  var game = Game(each(Level.all).garden()), is_earned = false
  follow_hints(edit game, :fold, :stars, 0)
  run_for(edit game, 90)
  follow_hints(edit game, :fold, :rosette, each(0, 1, 5))

  // This can take longer than from a new garden. The Island's stars leave a queue of tokens, which
  // a loom has to pick apart once its unfolding press has gone.
  for _ in 0..240 {
    run_for(edit game, 1)
    if game.earns_rosette() { is_earned = true }
  }

  expect is_earned
}

fn star_line(game: Game, best: Int) -> Text { line(game, "Begin.", best, Earnings { stars: 2 }) }

// The stars that this game has earned make no difference to it.
fn rosette_line(game: Game) -> Text {
  lines = List.filled_by(4, best => line(game, "Begin.", best, Earnings { stars: 3 }))
  expect lines.all(other => other == lines[0])
  lines[0]
}

test "the hints go by the saved stars, and the advice by the saved rosette too" {
  for stars in 0..=3 {
    for has_rosette in [false, true] {
      saved = Earnings { stars, has_rosette }
      expect (saved.hinted_prize() == :rosette) == (stars == 3)
      expect (saved.advised_prize() == :rosette) == (stars == 3 and not has_rosette)
    }
  }
}

test "the advice moves on as stars are earned" {
  var game = Game(Level.two_bridges.garden())
  expect star_line(game, 0) == "Begin."
  expect star_line(game, 1).starts_with("The next star is at 1,000 beads")
  expect star_line(game, 3).starts_with("All three stars")
  game.send(0, [:pink])
  expect star_line(game, 3).starts_with("This is free play")
}

test "a stopped spool and then a countdown come before all advice but free play's and three stars'" {
  var game = Game(Level.two_bridges.garden())
  best = each(0, 1, 2)
  usual = star_line(game, best)
  game.set_running(2, false)
  expect star_line(game, best).starts_with("A spool is stopped")
  expect star_line(game, 3).starts_with("All three stars")
  run_for(edit game, 1)

  game.set_running(2, true)
  expect star_line(game, 3).starts_with("All three stars")
  for left in reverse 1..=60 {
    expect star_line(game, best)
      == "Stars are held back until every spool has run for a minute: "
        + (if left == 1 { "1 second left." } else { "{left} seconds left." })
    run_for(edit game, 1)
  }

  expect star_line(game, best) == usual
  game.set_running(2, false)
  game.send(0, [:pink])
  expect star_line(game, best).starts_with("This is free play")
}

test "the advice about the rosette gives the first thing that's in its way" {
  var game = Game(Level.two_bridges.garden())
  (lower, upper) = (game.loom_rate(1), game.loom_rate(3))
  expect rosette_line(game)
    == "The rosette needs 165 beads a minute from every loom, with 4 presses at most. The slowest is {if upper < lower { "hexagon" } else { "square" }}, at {min(lower, upper)}."

  spare = game.survey.sockets()[12..15]
  for socket in spare { expect game.toggle(socket, :unfold) }
  game.set_running(2, false)
  run_for(edit game, 1)
  expect rosette_line(game).starts_with("A spool is stopped, which holds back the rosette")
  game.set_running(2, true)
  run_for(edit game, 10)
  expect rosette_line(game).starts_with("The rosette allows 4 presses, so take 2 back")

  // The countdown is for whichever came last, the spare press or a stop.
  for socket in spare[..2] { expect game.toggle(socket, :unfold) }
  if each(false, true) {
    game.set_running(0, false)
    run_for(edit game, 5)
    game.set_running(0, true)
  }

  for left in reverse 1..=60 {
    expect rosette_line(game)
      == "The rosette needs a whole minute with every spool running and 4 presses at most: {left.with_noun("second", "seconds")} left."
    run_for(edit game, 1)
  }

  expect rosette_line(game).contains("The slowest is")
  game.set_running(2, false)
  game.send(0, [:pink])
  expect rosette_line(game).starts_with("This is free play")
}

test "the advice names the loom that's starved, and never one that the garden doesn't have" {
  garden = Level.confluence.garden()
  game = Game(Garden { ..garden, opening: Setup { ..garden.rosette.answer, steering: [] } })
  expect rosette_line(game).ends_with("The slowest is square, at {game.loom_rate(1)}.")
}
