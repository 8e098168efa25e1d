// What really happened in a game, tick by tick, which the meters and the prizes are proved against.
part of game

// How many beads had been woven by the end of a tick, in all and by each loom, whether every spool
// ran during it, and how many presses were out.
spec data Tick { woven: Int, by_loom: List<Int>, did_all_run: Bool, presses: Int }

// The tick that took a mill from one state to the next.
spec fn tick_between(before: Mill, after: Mill) -> Tick {
  Tick {
    woven: total_woven(after),
    by_loom: woven_by_loom(after),
    did_all_run: are_all_running(before),
    presses: presses_out(before),
  }
}

spec fn woven_by_loom(mill: Mill) -> List<Int> {
  mill.network.ribbons.map(ribbon => Int(ribbon.woven.size))
}

spec fn presses_out(mill: Mill) -> Int { mill.presses().count(kind => kind is not none) }

spec fn total_woven(mill: Mill) -> Int { mill.network.ribbons.sum(ribbon => ribbon.woven.size) }

spec fn are_all_running(mill: Mill) -> Bool { mill.spools.all(spool => spool.is_running) }

// The meter has the total at each of the last 61 whole seconds, or at all of them so far.
spec fn is_metered(history: [Tick], totals: [Int]) -> Bool {
  seconds = (history.size - 1) / 60
  totals.size == min(seconds, 60) + 1
    and every k, total in totals { total == history[(seconds + 1 - totals.size + k) * 60].woven }
}

// And a loom's meter has that loom's share of each.
spec fn is_loom_metered(history: [Tick], ribbon: RibbonId, totals: [Int]) -> Bool {
  seconds = (history.size - 1) / 60
  totals.size == min(seconds, 60) + 1 and every k, total in totals {
    history[(seconds + 1 - totals.size + k) * 60].by_loom.get(ribbon) == total
  }
}

spec fn is_last_excess(history: [Tick], limit: Size, tick: Size) -> Bool {
  tick < history.size
    and (tick == 0 or history[tick].presses > limit)
    and every later in tick + 1..history.size { history[later].presses <= limit }
}

spec fn is_last_stop(history: [Tick], tick: Size) -> Bool {
  tick < history.size
    and (tick == 0 or not history[tick].did_all_run)
    and every later in tick + 1..history.size { history[later].did_all_run }
}

// The beads woven in this many seconds, up to the last whole one.
spec fn woven_in_last(history: [Tick], seconds: Size) -> Int {
  require history.size > 0

  end = (history.size - 1) / 60 * 60
  history[end].woven - history[max(end - seconds * 60, 0)].woven
}

// Whether there was a whole minute up to the last whole second, and every spool ran all through it,
// and ever since.
spec fn has_unbroken_minute(history: [Tick]) -> Bool {
  end = (history.size - 1) / 60 * 60
  end >= 3600 and every tick in end - 3599..history.size { history[tick].did_all_run }
}

// The beads that one loom wove in the minute up to the last whole second.
spec fn woven_in_minute(history: [Tick], ribbon: RibbonId) -> Int {
  require history.size > 0 and every tick in history { tick.by_loom.size == max_ribbons }

  end = (history.size - 1) / 60 * 60
  history[end].by_loom[ribbon] - history[max(end - 3600, 0)].by_loom[ribbon]
}

// Whether no more than this many presses were out all through that minute, and ever since.
spec fn has_frugal_minute(history: [Tick], limit: Size) -> Bool {
  end = (history.size - 1) / 60 * 60
  end >= 3600 and every tick in end - 3599..history.size { history[tick].presses <= limit }
}

// The looms' rates add up to the gauge's number.
pub proof fn the_looms_add_up(game: Game) {
  claim game.meter.beads_a_minute()
    == game.loom_rate(0)
      + game.loom_rate(1)
      + game.loom_rate(2)
      + game.loom_rate(3)
      + game.loom_rate(4)
}

// The gauge's two figures are what the looms really wove.
pub proof fn the_gauge_is_true(game: Game) {
  claim game.meter.beads_a_minute() == woven_in_last(game.history, 60)
  claim game.meter.rate_just_now() == 3 * woven_in_last(game.history, 20)
}
