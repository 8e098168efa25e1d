// What really happened in a game, tick by tick, which the meter and the stars are proved against.
part of game

// How many beads had been woven by the end of a tick, and whether every spool ran during it.
spec data Tick { woven: Int, did_all_run: Bool }

spec fn total_woven(mill: Mill) -> Int { mill.network.ribbons.sum(ribbon => ribbon.woven.size) }

spec fn are_all_running(mill: Mill) -> Bool { mill.spools.all(spool => spool.is_running) }

// The meter has the total at each of the last 61 whole seconds, or at all of them so far.
spec fn is_metered(history: [Tick], totals: [Int]) -> Bool {
  seconds = (history.size - 1) / 60
  totals.size == min(seconds, 60) + 1
    and every k, total in totals { total == history[(seconds + 1 - totals.size + k) * 60].woven }
}

spec fn is_last_stop(history: [Tick], tick: Size) -> Bool {
  tick < history.size
    and (tick == 0 or not history[tick].did_all_run)
    and every later in tick + 1..history.size { history[later].did_all_run }
}

// The beads woven in this many seconds, up to the last whole one.
spec fn woven_in_last(history: [Tick], seconds: Size) -> Int {
  require history.size > 0

  end = (history.size - 1) / 60 * 60
  history[end].woven - history[max(end - seconds * 60, 0)].woven
}

// Whether there was a whole minute up to the last whole second, and every spool ran all through it,
// and ever since.
spec fn has_unbroken_minute(history: [Tick]) -> Bool {
  end = (history.size - 1) / 60 * 60
  end >= 3600 and every tick in end - 3599..history.size { history[tick].did_all_run }
}

// The gauge's two figures are what the looms really wove.
pub proof fn the_gauge_is_true(game: Game) {
  claim game.meter.beads_a_minute() == woven_in_last(game.history, 60)
  claim game.meter.rate_just_now() == 3 * woven_in_last(game.history, 20)
}
