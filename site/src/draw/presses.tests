import ../garden/levels { Level }

test "each press's dial shows its wait and what's left of that, and its window what it holds" {
  var game = Game(Level.two_bridges.garden()), running_down = 0
  for _ in 0..600 {
    game.step()
    shown = machines(game)
    expect shown.size == 3
    for machine in shown {
      socket = game.survey.nearest_socket(machine.at) else panic("no socket")
      working = game.mill.joints[socket].press else panic("no press")
      held = game.mill.network.stretches[socket].hopper?.count else 0
      expect Int(machine.held.count) == held and machine.is_folding == (working.kind == :fold)
      if working.kind == :unfold { continue }

      // The whole dial is two and a half seconds.
      wait = min(0.25 + 0.15 * F32(working.queue), 2.5)
      left: F32 = if held == 0 { 0 } else { max(wait - F32(working.waited) / 60, 0) }
      expect (machine.allowed * 2.5 - wait).abs() < 0.001
        and (machine.left * 2.5 - left).abs() < 0.001
      if 0 < left < wait { running_down += 1 }
    }
  }

  expect running_down > 100
}
