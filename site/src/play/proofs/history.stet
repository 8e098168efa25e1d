// What really happened in a game, tick by tick, which the meters and the prizes are proved against.
part of game

// How many beads each loom had woven by the end of a tick, whether every spool ran during it, and
// how many presses were out.
spec data Tick { by_loom: List<Int>, did_all_run: Bool, presses: Int }
  where by_loom.size == max_ribbons

// The tick that took a mill from one state to the next.
spec fn tick_between(before: Mill, after: Mill) -> Tick {
  Tick {
    by_loom: woven_by_loom(after),
    did_all_run: before.spools.all(spool => spool.is_running),
    presses: before.presses().count(kind => kind is not none),
  }
}

spec fn woven_by_loom(mill: Mill) -> List<Int> {
  mill.network.ribbons.map(ribbon => Int(ribbon.woven.size))
}

// The tick that ended the last whole second, which is as far as the meters have counted.
spec fn last_whole_second(history: [Tick]) -> Int { (history.size - 1) / 60 * 60 }

// ## Weaving

// The gauge counts all of the looms, and each loom's label counts one.
spec type Looms = all | one(RibbonId)

spec fn Tick.woven_by(self, looms: Looms) -> Int {
  match looms {
    :all => @by_loom.sum()
    :one(ribbon) => @by_loom[ribbon]
  }
}

// A meter has its looms' total at each of the last 61 whole seconds, or at all of them so far.
spec fn is_metered(history: [Tick], looms: Looms, totals: [Int]) -> Bool {
  end = last_whole_second(history)
  totals.size == min(end / 60, 60) + 1 and every k, total in totals {
    total == history[end - (totals.size - 1 - k) * 60].woven_by(looms)
  }
}

// The beads that these looms wove in this many seconds, up to the last whole one.
spec fn woven_in_last(history: [Tick], looms: Looms, seconds: Size) -> Int {
  require history.size > 0

  end = last_whole_second(history)
  history[end].woven_by(looms) - history[max(end - seconds * 60, 0)].woven_by(looms)
}

// The looms' rates add up to the gauge's number.
pub proof fn the_looms_add_up(game: Game) {
  claim game.meter.beads_a_minute()
    == game.loom_rate(0)
      + game.loom_rate(1)
      + game.loom_rate(2)
      + game.loom_rate(3)
      + game.loom_rate(4)
}

// The gauge's two figures are what the looms really wove.
pub proof fn the_gauge_is_true(game: Game) {
  claim game.meter.beads_a_minute() == woven_in_last(game.history, :all, 60)
  claim game.meter.rate_just_now() == 3 * woven_in_last(game.history, :all, 20)
}

// ## Prizes

// Both prizes need every spool to run, and the rosette also limits the presses.
spec fn Tick.counts_toward(self, prize: Prize, garden: Garden) -> Bool {
  @did_all_run and (prize == :stars or @presses <= garden.rosette.presses)
}

// Whether this is the last tick that didn't count toward a prize, or 0 if they all have.
spec fn is_last_setback(history: [Tick], prize: Prize, garden: Garden, tick: Size) -> Bool {
  tick < history.size
    and (tick == 0 or not history[tick].counts_toward(prize, garden))
    and every later in tick + 1..history.size { history[later].counts_toward(prize, garden) }
}

// Whether there was a whole minute up to the last whole second, and every tick of it counted toward
// a prize, as has every tick since.
spec fn has_clear_minute(history: [Tick], prize: Prize, garden: Garden) -> Bool {
  end = last_whole_second(history)
  end >= 3600
    and every tick in end - 3599..history.size { history[tick].counts_toward(prize, garden) }
}

// Whether the last minute is one that can earn a prize. It isn't free play, that minute is clear,
// and a tick with the spools and the presses as they are now would count too.
spec fn is_eligible(game: Game, prize: Prize) -> Bool {
  not game.is_free_play
    and has_clear_minute(game.history, prize, game.survey.garden)
    and tick_between(game.mill, game.mill).counts_toward(prize, game.survey.garden)
}
