import ./beads { Color }
import ./network { Plan }

// A press at the end of stretch 1. Beyond it is a long clear track, or else a dead end where
// `queue` beads are held up.
type Bench { network: Network, press: Press, passed: List<Run> = [] }

fn Bench.new(kind: Kind, queue: Int = 0) -> Bench {
  beyond = if queue == 0 { 1_000_000 } else { 2500 }
  plans = [Plan { length: beyond, carries: [0] }, Plan { length: 100, carries: [0] }]
  var bench = Bench { network: Network(plans), press: Press { kind: :unfold } }
  bench.feed(:white, queue)
  bench.idle(100)
  Bench { network: bench.network, press: Press { kind } }
}

fn Bench.idle(edit self, ticks: Int) {
  for _ in 0..ticks {
    dead_end = @network.stretches[0].length - 100
    @network.slide(0, 250, dead_end, dead_end)
    @network.slide(1, 100, 100, 100)
    if @press.work(edit @network, 1) is some(run) { @passed.push(run) }
  }
}

fn Bench.feed(edit self, color: Color, count: Int) {
  for _ in 0..count {
    expect @network.send(0, color)
    @idle(2)
  }
}

fn Bench.counts(self) -> List<Int> { @passed.map(run => Int(run.count)) }

test patience {
  0         => 15
  1         => 24
  14        => 141
  15        => 150
  16        => 150
  1_000_000 => 150
}

test "seven blue, then three red, become two tokens" {
  var bench = Bench(:fold)
  bench.feed(:blue, 7)
  expect bench.passed.is_empty()
  bench.feed(:red, 3)
  expect bench.passed == [Run { ribbon: 0, color: :blue, count: 7 }]
  bench.idle(20)
  expect bench.passed.last() == Run { ribbon: 0, color: :red, count: 3 }
  expect (bench.press.beads_out, bench.press.track_out) == (10, 440)
}

test "with a clear track beyond, a press waits a quarter of a second" {
  var bench = Bench(:fold)
  bench.feed(:blue, 4)
  bench.idle(13)
  expect bench.counts() == []
  bench.idle(1)
  expect bench.counts() == [4]
}

test "behind a queue, a press waits out a pause that would have split the run" {
  queue = each(0, 6)
  var bench = Bench(:fold, queue: queue)
  bench.feed(:blue, 4)
  bench.idle(60)
  bench.feed(:blue, 3)
  bench.idle(most_patience)
  expect bench.press.queue == queue
  expect bench.counts() == (if queue == 0 { [4, 3] } else { [7] })
}

test "single beads and pairs come out loose" {
  var bench = Bench(:fold)
  bench.feed(:blue, 1)
  bench.feed(:red, 2)
  bench.idle(most_patience)
  expect bench.passed.map(run => run.color) == [:blue, :red, :red]
  expect bench.counts() == [1, 1, 1]
}

test "a run that's too long for one token takes two" {
  var bench = Bench(:fold)
  bench.feed(:blue, 120)
  bench.idle(most_patience)
  expect bench.counts() == [99, 21]
}

test "an unfolding press lets a run out one bead at a time" {
  var bench = Bench(:fold)
  bench.feed(:blue, 5)
  bench.press = Press { kind: :unfold }
  bench.idle(10)
  expect bench.counts() == [1, 1, 1, 1, 1]
}
