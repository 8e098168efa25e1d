// Time in a game goes by in ticks, which are all the same length.
import ./beads { Run }

pub const ticks_per_second = 60

// A run that went through a joint or a press, and when.
pub data Passing { run: Run, tick: Size }
