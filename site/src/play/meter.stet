// Measures how fast the looms are weaving.

// A rate is an average over this many seconds, since tokens make the flow lumpy.
pub const window = 20

// The total that had been woven at each of the last few whole seconds, oldest first.
pub type Meter { totals: List<Int> = [0] } where totals.size > 0

pub fn Meter.new() -> Meter { Meter {} }

// Call this once a second.
pub fn Meter.record(edit self, total: Int) {
  @totals.push(total)
  if @totals.size > window + 1 { _ = @totals.remove(0) }
}

pub fn Meter.beads_a_minute(self) -> Int { (@totals[@totals.size - 1] - @totals[0]) * 60 / window }
