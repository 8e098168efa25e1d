import random
import ../rules/mill { Mill }
import ../rules/overlap
import ../rules/patterns { Motif }
import ../rules/press { Kind }
import ../rules/timing { ticks_per_second }
import ./survey { Survey }

type Meddling =
  | place(socket: u8, Kind?)
  | switch(ribbon: u8, Motif)
  | stop(ribbon: u8, Bool)
  | wait(u8)

type Meddlings = List<Meddling> where it.size <= 30

fn step_without_overlaps(edit mill: Mill, ticks: Int) {
  meetings = overlap.meetings(mill.network)
  for _ in 0..ticks {
    mill.step()
    for meeting in meetings {
      expect mill.joints[meeting.ending[0]].has_machine() or meeting.overlap(mill.network) == none
    }
  }
}

test "however a garden is played, no pieces overlap, and all that was sent is woven" (
  level: Level,
  seed: u16,
  steps: Meddlings,
) {
  set_time_limit(5m)
  survey = Survey.of(level.garden())
  (sockets, patterns) = (survey.sockets(), survey.garden.motifs.map(motif => motif.pattern()))
  var mill = Mill(survey.legs(), patterns), rng = random.new(seed)
  for socket in sockets {
    if rng.below(3) > 0 { continue }
    mill.set_press(socket, if rng.below(3) == 0 { Kind.unfold } else { Kind.fold })
  }

  step_without_overlaps(edit mill, 12 * ticks_per_second)
  for step in steps {
    match step {
      :place(socket, kind) => mill.set_press(sockets[socket % sockets.size], kind)
      :switch(ribbon, motif) => mill.set_pattern(ribbon % patterns.size, motif.pattern())
      :stop(ribbon, is_stopped) => mill.set_running(ribbon % patterns.size, not is_stopped)
      :wait(ticks) => step_without_overlaps(edit mill, ticks)
    }
  }

  for ribbon in 0..patterns.size { mill.set_running(ribbon, false) }
  for _ in 0..600 {
    if mill.network.ribbons.all(ribbon => ribbon.woven.size == ribbon.sent.size) { break }
    step_without_overlaps(edit mill, ticks_per_second)
  }

  for ribbon in mill.network.ribbons[..patterns.size] {
    expect ribbon.sent.size > 10 and ribbon.woven == ribbon.sent
  }
}

test "a garden's goals rise, and its answer takes no more presses than the player has" {
  garden = each(Level.all).garden()
  expect 0 < garden.goals[0] < garden.goals[1] < garden.goals[2]
  expect garden.opening.placements.size <= garden.answer.placements.size <= garden.presses
}

expect Level.all.map(level => level.garden().goals)
  == [[900, 1000, 1120], [400, 560, 690], [700, 900, 1000], [850, 1100, 1250]]

expect Level.all.map(level => (level.garden().rosette.goal, Int(level.garden().rosette.presses)))
  == [(165, 4), (65, 4), (140, 3), (165, 6)]

expect Level.all.map(level => Int(level.garden().presses)) == [6, 5, 6, 7]
