import ../garden/levels { Level }
import ../play/playing { run_for }
import ../rules/patterns { Motif }

test "the cloth is the beads that arrived, in their order, even after the pattern has changed" {
  var game = Game(Level.two_bridges.garden())
  changed_at = game.mill.network.ribbons[0].sent.size
  game.send(0, [:pink, :green, :green])
  run_for(edit game, 40)

  // The oldest column is on the right, and each is woven from the top.
  cloth = stitches(game, 0)
    .filter(stitch => (stitch.at.y - game.loom_at(0).y).abs() < 4)
    .sorted_by(stitch => (-stitch.at.x, stitch.at.y))
  woven = game.mill.network.ribbons[0].woven.size
  expect woven - cloth.size < changed_at - 22 and changed_at + 22 < woven
  for k, stitch in cloth {
    bead = woven - cloth.size + k
    pattern = if bead < changed_at {
      Motif.seven_and_three.pattern()
    } else {
      [:pink, :green, :green]
    }

    expect stitch.color == glass.tint(pattern[bead % pattern.size])
  }
}
