import ../garden/levels { Level }

test "from any arrangement, doing as the hints say leads to the answer" {
  var game = Game(each(Level.all).garden())
  wrong = each(Kind.all)
  for socket in game.survey.sockets().reversed() { _ = game.toggle(socket, wrong) }

  // The player only picks another kind when they're told to, and each click does what was said.
  var tool = each(Kind.all)
  for _ in 0..20 {
    next = hint(game, tool) else break
    if next.label.starts_with("Pick Fold,") { tool = :fold }
    if next.label.starts_with("Pick Unfold,") { tool = :unfold }
    expect game.toggle(next.socket, tool)
    expect game.press_in(next.socket)
      == (if next.label.ends_with("back") { none } else { some(tool) })
  }

  expect hint(game, :fold) is none
  expect game.answer().all(((socket, kind)) => game.press_in(socket) == kind)
}

test "the advice moves on as stars are earned" {
  var game = Game(Level.two_bridges.garden())
  expect line(game, "Begin.", 0) == "Begin."
  expect line(game, "Begin.", 1).starts_with("The next star is at 1,000 beads")
  expect line(game, "Begin.", 3).starts_with("All three stars")
  game.send(0, [:pink])
  expect line(game, "Begin.", 3).starts_with("This is free play")
}

test "a stopped spool and then a countdown come before all advice but free play's and three stars'" {
  var game = Game(Level.two_bridges.garden())
  best = each(0, 1, 2)
  usual = line(game, "Begin.", best)
  game.set_running(2, false)
  expect line(game, "Begin.", best).starts_with("A spool is stopped")
  expect line(game, "Begin.", 3).starts_with("All three stars")
  for _ in 0..60 { game.step() }

  game.set_running(2, true)
  expect line(game, "Begin.", 3).starts_with("All three stars")
  for left in reverse 1..=60 {
    expect line(game, "Begin.", best)
      .ends_with(if left == 1 { ": 1 second left." } else { ": {left} seconds left." })
    for _ in 0..60 { game.step() }
  }

  expect line(game, "Begin.", best) == usual
  game.set_running(2, false)
  game.send(0, [:pink])
  expect line(game, "Begin.", best).starts_with("This is free play")
}
