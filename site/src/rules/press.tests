import ./beads { Color }
import ./network { Plan }

// A press at the end of stretch 1. Beyond it is a long clear track, or else a dead end where
// `queue` beads are held up.
type Bench { network: Network, press: Press, passed: List<Run> = [] }

fn Bench.new(kind: Kind, queue: Int = 0) -> Bench {
  beyond = if queue == 0 { 1_000_000 } else { 2500 }
  plans = [Plan { length: beyond, carries: [0] }, Plan { length: 100, carries: [0] }]
  var bench = Bench { network: Network(plans), press: Press { kind: :unfold } }
  bench.feed(:white, queue)
  bench.idle(100)
  Bench { network: bench.network, press: Press { kind } }
}

fn Bench.idle(edit self, ticks: Int) {
  for _ in 0..ticks {
    dead_end = @network.stretches[0].length - 100
    @network.slide(0, 250, dead_end, dead_end)
    @network.slide(1, 100, 100, 100)
    if @press.work(edit @network, 1) is some(run) { @passed.push(run) }
  }
}

fn Bench.feed(edit self, color: Color, count: Int) {
  for _ in 0..count {
    expect @network.send(0, color)
    @idle(2)
  }
}

fn Bench.counts(self) -> List<Int> { @passed.map(run => Int(run.count)) }

test patience {
  0         => 15
  1         => 24
  14        => 141
  15        => 150
  16        => 150
  1_000_000 => 150
}

test "seven blue, then three red, become two tokens" {
  var bench = Bench(:fold)
  bench.feed(:blue, 7)
  expect bench.passed.is_empty()
  bench.feed(:red, 3)
  expect bench.passed == [Run { ribbon: 0, color: :blue, count: 7 }]
  bench.idle(20)
  expect bench.passed.last() == Run { ribbon: 0, color: :red, count: 3 }
  expect (bench.press.beads_out, bench.press.lately.track()) == (10, 440)
}

test "with a clear track beyond, a press waits a quarter of a second" {
  var bench = Bench(:fold)
  bench.feed(:blue, 4)
  bench.idle(13)
  expect bench.counts() == []
  bench.idle(1)
  expect bench.counts() == [4]
}

test "each piece in the queue adds 0.15 s to the wait, up to 2.5 s" {
  queue = each(0..=20)
  var bench = Bench(:fold, queue: queue)
  bench.feed(:blue, 4)

  // The last bead went in a tick ago.
  var ticks = 1
  while bench.passed.is_empty() and ticks < 1000 {
    bench.idle(1)
    ticks += 1
  }

  expect bench.counts() == [4] and bench.press.queue == queue
  expect ticks * 100 == min(25 + 15 * queue, 250) * 60
}

test "a piece that can't join the run ends it at once, however long the queue" {
  var bench = Bench(:fold, queue: 20)
  bench.feed(:blue, 4)
  bench.feed(:red, 1)
  expect bench.counts() == [4]
}

test "behind a queue, a press waits out a pause that would have split the run" {
  queue = each(0, 6)
  var bench = Bench(:fold, queue: queue)
  bench.feed(:blue, 4)
  bench.idle(60)
  bench.feed(:blue, 3)
  expect bench.press.queue == queue
  bench.idle(most_patience)
  expect bench.counts() == (if queue == 0 { [4, 3] } else { [7] })
}

test "single beads and pairs come out loose" {
  var bench = Bench(:fold)
  bench.feed(:blue, 1)
  bench.feed(:red, 2)
  bench.idle(most_patience)
  expect bench.passed.map(run => run.color) == [:blue, :red, :red]
  expect bench.counts() == [1, 1, 1]
}

test "a run that's too long for one token takes two" {
  var bench = Bench(:fold)
  bench.feed(:blue, 120)
  bench.idle(most_patience)
  expect bench.counts() == [99, 21]
}

test "an unfolding press lets a run out one bead at a time" {
  var bench = Bench(:fold)
  bench.feed(:blue, 5)
  bench.press = Press { kind: :unfold }
  bench.idle(10)
  expect bench.counts() == [1, 1, 1, 1, 1]
}

// A press at the end of stretch 4, before a shared stretch and then a fork. Ribbon 0's branch is
// stretch 2. Ribbon 1's is stretch 1 and then stretch 0, which begins `far` from the press.
fn before_a_fork(far: Size) -> Network {
  Network([
    Plan { length: 1000, carries: [1] },
    Plan { length: far - 1000, carries: [1] },
    Plan { length: 1000, carries: [0] },
    Plan { length: 1000, carries: [0, 1] },
    Plan { length: 100, carries: [0, 1] },
  ])
}

// Sends a bead as far as it can go on one of its ribbon's stretches, short of the very end.
fn park(edit network: Network, ribbon: RibbonId, index: Size) {
  expect network.send(ribbon, :white)
  var here: Size = 4
  while here != index {
    for _ in 0..10 { network.slide(here, 250, 10_000, 10_000) }
    expect network.gather(here) and network.release(here, :one_bead) is not none
    here = network.next_stretch(here, ribbon) else panic("that isn't on its route")
  }

  for _ in 0..10 { network.slide(index, 250, 900, 900) }
}

// Ribbon 0's branch has a queue of 2, ribbon 1's has 8 and then 4, and the shared stretch has 1.
fn with_queues(far: Size) -> Network {
  var network = before_a_fork(far)
  for (ribbon, index, count) in [(1, 0, 4), (1, 1, 8), (0, 2, 2), (0, 3, 1)] {
    for _ in 0..count { park(edit network, ribbon, index) }
  }

  network
}

fn queue_seen(take network: Network, ribbon: RibbonId) -> Int {
  var press = Press { kind: :fold }
  expect network.send(ribbon, :blue)
  network.slide(4, 100, 100, 100)
  expect press.work(edit network, 4) is none
  press.queue
}

test "a press before a fork counts the shared track and its run's own branch, and not the other" {
  expect queue_seen(with_queues(2000), 0) == 1 + 2
  expect queue_seen(with_queues(2000), 1) == 1 + 8 + 4
}

test "a press sees each stretch that begins less than thirty beads beyond it, and no farther" {
  expect queue_seen(with_queues(2999), 1) == 1 + 8 + 4
  expect queue_seen(with_queues(3000), 1) == 1 + 8
}

test "an empty press before a fork sees the longer queue, and a new one the queue for its hopper" {
  var network = with_queues(2000), press = Press { kind: :fold }
  expect press.work(edit network, 4) is none and press.queue == 1 + 8 + 4
  expect network.send(0, :blue)
  network.slide(4, 100, 100, 100)
  expect network.gather(4) and Press(:fold, network, 4).queue == 1 + 2
}

test "pieces that are moving freely aren't a queue" {
  var network = with_queues(2000)
  network.slide(1, 20, 10_000, 10_000)
  expect queue_seen(network, 1) == 1 + 4
}
