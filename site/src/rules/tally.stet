// What has left a press in the last minute of play.
import ./beads { Run }
import ./timing { Passing, ticks_per_second }

const minute = 60 * ticks_per_second

// `ticks` is how long it has been kept, and `recent` is oldest first. `history` has all that ever
// left. It's only for the proofs, and takes no memory.
pub type Tally {
  ticks: Size = 0,
  recent: List<Passing> = [],
  history: ProofOnly<List<Passing>> = proof_only([]),
}
  // It has the end of the history: every piece that left in the last 60 seconds, and no other.
  claim @recent.size <= @history.size and @recent == @history[@history.size - @recent.size..]
  claim every k, piece in @history {
    (k >= @history.size - @recent.size) == (@ticks - piece.tick < 60 * 60)
  }
  // At most one leaves in a tick, so only the oldest can be due to go.
  claim every later, piece in @history {
    piece.tick <= @ticks and every earlier in 0..later { @history[earlier].tick < piece.tick }
  }

pub fn Tally.new() -> Tally { Tally {} }

pub spec fn Tally.is_new(self) -> Bool { @ticks == 0 and @history.is_empty() }

// Whether one tick has gone by between two tallies, in which this run, if any, left.
pub spec fn has_recorded(before: Tally, after: Tally, left: Run?) -> Bool {
  after.ticks == before.ticks + 1
    and after.history
      == before.history
        + (if left is some(run) { [Passing { run, tick: after.ticks }] } else { [] })
}

// Call this once a tick.
pub fn Tally.record(edit self, left: Run?) {
  claim has_recorded(old self, self, left)

  @ticks += 1
  if @recent.first() is some(oldest) and @ticks - oldest.tick >= minute { _ = @recent.remove(0) }
  run = left else return
  piece = Passing { run, tick: @ticks }
  @recent.push(piece)
  @history = proof_only(@history + [piece])
}

spec fn Tally.last_minute(self) -> List<Passing> {
  claim result == @recent

  @history.filter(piece => @ticks - piece.tick < 60 * 60)
}

pub fn Tally.beads(self) -> Int {
  claim result == @last_minute().sum(piece => Int(piece.run.count))

  @recent.sum(piece => Int(piece.run.count))
}

// How much track those beads took as they left.
pub fn Tally.track(self) -> Int {
  claim result == @last_minute().sum(piece => piece.run.length())

  @recent.sum(piece => piece.run.length())
}
