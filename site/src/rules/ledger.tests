import ./network { Plan }

// A spool, a folding press at the end of stretch 1, and a loom at the end of stretch 0.
fn short_line() -> Network {
  Network([Plan { length: 100, carries: [0] }, Plan { length: 100, carries: [0] }])
}

fn send_blue_into_press(edit network: Network, beads: Int) {
  for _ in 0..beads {
    expect network.send(0, :blue)
    network.slide(1, 100, 100, 100)
    expect network.gather(1)
  }
}

test "each bead is counted once, as loose, folded or woven" {
  var network = short_line()
  send_blue_into_press(edit network, 7)
  expect Ledger.of(network) == Ledger { sent: 7, loose: 0, folded: 7, woven: 0 }
  _ = network.release(1, :whole_run)
  _ = network.send(0, :red)
  expect Ledger.of(network) == Ledger { sent: 8, loose: 1, folded: 7, woven: 0 }

  network.slide(0, 100, 100, 100)
  _ = network.gather(0)
  for _ in 0..2 { _ = network.release(0, :whole_run) }
  expect Ledger.of(network) == Ledger { sent: 8, loose: 1, folded: 5, woven: 2 }
}

test "a pair inside a press is loose, until a third bead joins it" {
  var network = short_line()
  send_blue_into_press(edit network, 2)
  expect Ledger.of(network) == Ledger { sent: 2, loose: 2, folded: 0, woven: 0 }
  send_blue_into_press(edit network, 1)
  expect Ledger.of(network) == Ledger { sent: 3, loose: 0, folded: 3, woven: 0 }
}

test "the last two beads of a token that a loom picks apart are loose" {
  var network = short_line()
  send_blue_into_press(edit network, 7)
  expect network.release(1, :whole_run)?.count == 7
  network.slide(0, 100, 100, 100)
  expect network.gather(0)
  for _ in 0..4 { _ = network.release(0, :one_bead) }
  expect Ledger.of(network) == Ledger { sent: 7, loose: 0, folded: 3, woven: 4 }
  _ = network.release(0, :one_bead)
  expect Ledger.of(network) == Ledger { sent: 7, loose: 2, folded: 0, woven: 5 }
}
