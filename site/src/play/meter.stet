// Measures how fast the looms are weaving.

// The rate that earns stars is a count over this many seconds.
pub const window = 60

// The rate just now is an average over this many, since tokens make the flow lumpy.
const short_window = 20

// The total that had been woven at each of the last few whole seconds, oldest first.
pub type Meter { pub readonly totals: List<Int> = [0] } where totals.size > 0

pub fn Meter.new() -> Meter { Meter {} }

// Call this once a second.
pub fn Meter.record(edit self, total: Int) {
  @totals.push(total)
  if @totals.size > window + 1 { _ = @totals.remove(0) }
}

pub fn Meter.beads_a_minute(self) -> Int { @woven_in_last(window) }

// This is in beads a minute too, and is quicker to show whether a move helped.
pub fn Meter.rate_just_now(self) -> Int { @woven_in_last(short_window) * 60 / short_window }

fn Meter.woven_in_last(self, seconds: Size) -> Int {
  latest = @totals.size - 1
  @totals[latest] - @totals[max(latest - seconds, 0)]
}
