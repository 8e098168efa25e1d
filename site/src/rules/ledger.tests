import ./network { Plan }

test "each bead is counted once, as loose, folded or woven" {
  var network = Network([Plan { length: 100, carries: [0] }, Plan { length: 100, carries: [0] }])
  for _ in 0..7 {
    _ = network.send(0, :blue)
    network.slide(1, 100, 100, 100)
    _ = network.gather(1)
  }

  expect Ledger.of(network) == Ledger { sent: 7, loose: 0, folded: 7, woven: 0 }
  _ = network.release(1, :whole_run)
  _ = network.send(0, :red)
  expect Ledger.of(network) == Ledger { sent: 8, loose: 1, folded: 7, woven: 0 }

  network.slide(0, 100, 100, 100)
  _ = network.gather(0)
  for _ in 0..2 { _ = network.release(0, :whole_run) }
  expect Ledger.of(network) == Ledger { sent: 8, loose: 1, folded: 5, woven: 2 }
}
