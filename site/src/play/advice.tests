import ../garden/levels { Level }

test "from any arrangement, doing as the hints say leads to the answer" {
  var game = Game(each(Level.all).garden())
  wrong = each(Kind.all)
  for socket in game.survey.sockets().reversed() { _ = game.toggle(socket, wrong) }

  // The player only picks another kind when they're told to, and each click does what was said.
  var tool = each(Kind.all)
  for _ in 0..20 {
    next = hint(game, tool) else break
    if next.label.starts_with("Pick Fold,") { tool = :fold }
    if next.label.starts_with("Pick Unfold,") { tool = :unfold }
    expect game.toggle(next.socket, tool)
    expect game.press_in(next.socket)
      == (if next.label.ends_with("back") { none } else { some(tool) })
  }

  expect hint(game, :fold) is none
  expect game.answer().all(((socket, kind)) => game.press_in(socket) == kind)
}

test "the advice moves on as stars are earned" {
  var game = Game(Level.two_bridges.garden())
  expect line(game, "Begin.", 0) == "Begin."
  expect line(game, "Begin.", 1).starts_with("The next star is at 1,000 beads")
  expect line(game, "Begin.", 3).starts_with("All three stars")
  game.send(0, [:pink])
  expect line(game, "Begin.", 3).starts_with("This is free play")
}
