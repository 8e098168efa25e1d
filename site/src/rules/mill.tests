import ./joint { Gauge }
import ./ledger { Ledger }
import ./patterns { Motif }
import ./running { run_for }

// Two ribbons merge, cross a narrow bridge and part again. These are the sockets on the way.
const before_looms: [Size; 2] = [2, 3]
const before_fork = 5
const after_merge = 7
const before_merge: [Size; 2] = [10, 11]

fn one_bridge() -> Mill {
  legs = [
    Leg { length: 600, carries: [0] },
    Leg { length: 600, carries: [1] },
    Leg { length: 600, carries: [0], has_socket: true },
    Leg { length: 600, carries: [1], has_socket: true },
    Leg { length: 600, carries: [0, 1] },
    Leg { length: 1200, carries: [0, 1], gauge: :narrow, has_socket: true },
    Leg { length: 600, carries: [0, 1] },
    Leg { length: 600, carries: [0, 1], has_socket: true },
    Leg { length: 600, carries: [0] },
    Leg { length: 600, carries: [1] },
    Leg { length: 600, carries: [0], has_socket: true },
    Leg { length: 600, carries: [1], has_socket: true },
  ]

  Mill(legs, [Motif.seven_and_three.pattern(), Motif.hearts.pattern()])
}

// How many beads are woven in a minute, once the queues have settled.
fn woven_with(folding: [Size], unfolding: [Size]) -> Int {
  var mill = one_bridge()
  for index in folding { mill.set_press(index, :fold) }
  for index in unfolding { mill.set_press(index, :unfold) }
  run_for(edit mill, 30)
  before = Ledger.of(mill.network).woven
  run_for(edit mill, 60)
  Ledger.of(mill.network).woven - before
}

test "a narrow track passes four loose beads a second, and twice as many if they're folded" {
  expect woven_with([], []) == 240
  expect woven_with(before_merge, before_looms) > 480
}

test "a merge interleaves two busy ribbons, so a press after it has nothing to fold" {
  var mill = one_bridge()
  run_for(edit mill, 30)
  ribbons = mill.network.stretches[5].pieces.map(piece => piece.run.ribbon)
  expect ribbons.size > 10
  for k in 1..ribbons.size { expect ribbons[k] != ribbons[k - 1] }
  expect woven_with([after_merge], before_looms) == 240
}

test "unfolding before the narrow track throws the saving away" {
  expect woven_with(before_merge, [after_merge]) == 240
}

test "a loom weaves tokens too, but slowly" {
  expect 240 < woven_with(before_merge, []) < woven_with(before_merge, [before_fork]) - 100
}

test "pieces don't overlap across a plain joint or a fork" {
  var mill = one_bridge(), pairs = 0
  for index in before_merge { mill.set_press(index, :fold) }
  for _ in 0..3000 {
    mill.step()
    for index, joint in mill.joints {
      front = mill.network.stretches[index].pieces.first() else continue
      if joint.press is not none or joint.is_merge() { continue }
      for next in joint.onward {
        last = mill.network.stretches[next].pieces.last() else continue
        expect 2 * (joint.leg.length - front.at + last.at) >= front.run.length() + last.run.length()
        pairs += 1
      }
    }
  }

  expect pairs > 3000
}

type Socket = Int where 0 <= it < 6
type Meddling = place(Socket, Kind?) | switch(is_second: Bool, Motif) | wait(u8)

test "however it's meddled with, it never seizes up, and weaves all that was sent" (
  steps: List<Meddling>,
) {
  sockets: [Size; 6] = [2, 3, 5, 7, 10, 11]
  var mill = one_bridge()
  run_for(edit mill, 3)
  for step in steps[..min(steps.size, 30)] {
    match step {
      :place(socket, kind) => mill.set_press(sockets[socket], kind)
      :switch(is_second, motif) => mill.set_pattern(if is_second { 1 } else { 0 }, motif.pattern())
      :wait(ticks) => for _ in 0..ticks { mill.step() }
    }
  }

  for ribbon in 0..2 { mill.set_running(ribbon, false) }
  for _ in 0..300 {
    if mill.network.ribbons.any(ribbon => ribbon.woven.size < ribbon.sent.size) {
      run_for(edit mill, 1)
    }
  }

  for ribbon in mill.network.ribbons[..2] {
    expect ribbon.sent.size > 0 and ribbon.woven == ribbon.sent
  }
}

test "a piece goes 12 beads a second on land, and 4.2 on a bridge" {
  (gauge, distance) = each((Gauge.wide, 1200), (Gauge.narrow, 420))
  var mill = Mill([Leg { length: 3000, carries: [0], gauge }], [[:blue]])
  mill.step()
  run_for(edit mill, 1)
  expect mill.network.stretches[0].pieces[0].at == distance
}

test "a press that's taken away lets what it held roll on as loose beads" {
  legs = [Leg { length: 90_000, carries: [0] }, Leg { length: 300, carries: [0], has_socket: true }]
  var mill = Mill(legs, [[:blue]])
  mill.set_press(1, :fold)
  while mill.network.stretches[1].hopper?.count != 5 and mill.tick < 1000 { mill.step() }
  mill.set_running(0, false)
  held = mill.network.stretches[1].hopper?.count else 0
  mill.set_press(1, none)
  run_for(edit mill, 1)
  expect held == 5 and mill.network.stretches[1].hopper is none
  expect mill.network.stretches[0].pieces.map(piece => Int(piece.run.count))
    == List.filled(mill.network.ribbons[0].sent.size, 1)
}
