import ./network { Plan }

test "a loom takes 26 ticks to pick a bead off a token, and 7 for one that's loose" {
  var network = Network([Plan { length: 1000, carries: [0] }, Plan { length: 100, carries: [0] }])
  for count in [3, 1, 1, 1] {
    for _ in 0..count {
      expect network.send(0, :blue)
      network.slide(1, 100, 100, 100)
      expect network.gather(1)
    }

    expect network.release(1, :whole_run)?.count == count
    network.slide(0, 250, 1000, 1000)
  }

  var loom = Joint { leg: Leg { length: 1000, carries: [0] }, onward: [], rivals: [] }
  var times = List<Int>()
  for tick in 0..200 {
    network.slide(0, 250, 1000, 1000)
    if loom.work(edit network, 0, tick) is not none { times.push(tick) }
  }

  expect times == [0, 26, 52, 59, 66, 73]
}
