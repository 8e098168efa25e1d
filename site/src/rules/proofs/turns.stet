// Why no track is shut out of a merge. A turn takes at most twelve pieces past one that waits. And
// a track that has had a turn since a piece came to the line has waited less than that piece, so it
// can't begin another.
part of mill

// ## What the mill's claims say

// How far a stretch's front piece has its nose over the line. It's 0 while that piece waits there.
spec fn over_line(stretch: Stretch) -> Int {
  front = stretch.pieces.first() else return -1
  front.nose() - (stretch.length - 150)
}

// A turn only goes on for a piece that has come to the line, and the other tracks wait for it.
spec fn are_turns_kept(stretches: [Stretch], joints: [Joint]) -> Bool {
  every index, joint in joints {
    crossing = if joint.is_merge() and over_line(stretches[index]) > 0 { 1 } else { 0 }
    is_within_limits(joint.turn, crossing)
      and if joint.turn.pieces > 0 {
        joint.is_merge() and over_line(stretches[index]) >= 0 and every rival in joint.rivals {
          joints[rival].turn.pieces == 0 and over_line(stretches[rival]) <= 0
        }
      }
  }
}

// A turn only gets past twelve pieces while it's short of its share, and never takes more than
// twelve past a piece that waits. `crossing` is 1 if it has a piece over the line, or else 0.
spec fn is_within_limits(turn: Turn, crossing: Int) -> Bool {
  (turn.pieces < 12 or turn.beads < turn.share)
    and turn.overtakers <= turn.pieces + crossing
    and turn.overtakers < 12 + crossing
}

// Whether a stretch's front piece has gone over the line while a rival's was waiting there.
spec fn has_overtaken(before: [Stretch], now: [Stretch], rivals: [Size], index: Size) -> Bool {
  over_line(before[index]) <= 0 < over_line(now[index])
    and any rival in rivals { over_line(now[rival]) == 0 }
}

// Whether a setting lets the front piece on this stretch follow `last`, which has just crossed.
// `turn` doesn't have that piece or its beads in it yet.
spec fn allows_another(setting: Setting, turn: Turn, stretch: Stretch, last: Run) -> Bool {
  if setting == :even_shares {
    turn.beads + last.count < turn.share and turn.overtakers < 12
  } else {
    turn.pieces + 1 < longest_turn(setting, stretch, last)
  }
}

// The most pieces that a turn can have, if the front piece on this stretch follows `last` in it.
spec fn longest_turn(setting: Setting, stretch: Stretch, last: Run) -> Int {
  next = stretch.pieces.first() else return 1
  match setting {
    :keep_runs if (next.run.ribbon, next.run.color) == (last.ribbon, last.color) => 12
    :favor(ribbon) if stretch.carries.has(ribbon) => 3
    else => 1
  }
}

// `counts[waiter][other]` is how many pieces from one stretch have gone over the line since the
// front piece on another came to wait there. It's 0 if that piece isn't waiting.
spec data Overtaking { counts: List<List<Int>> }

spec fn Overtaking.has_size(self, size: Int) -> Bool {
  @counts.size == size and every row in @counts { row.size == size }
}

// What that becomes when one stretch slides.
spec fn Overtaking.after(self, before: [Stretch], now: [Stretch], index: Size) -> Overtaking {
  require @has_size(now.size) and index < before.size == now.size

  went_over = over_line(before[index]) <= 0 < over_line(now[index])
  Overtaking {
    counts: range_list(0, now.size).map(waiter => range_list(0, now.size).map(other => {
      if over_line(now[waiter]) != 0 {
        0
      } else {
        @counts[waiter][other] + (if other == index and went_over { 1 } else { 0 })
      }
    })),
  }
}

// While a piece waits at a merge's line, at most twelve from each other track cross it first.
pub spec fn Mill.shuts_nobody_out(self) -> Bool {
  every waiter, joint in @joints {
    every rival in joint.rivals { @overtaking.counts[waiter][rival] <= 12 }
  }
}

// ## Why it stays so

// `next` is the stretch that slides next, which is 0 between ticks.
pub spec fn Mill.is_fair(self, next: Int) -> Bool {
  are_fair(@network.stretches, @joints, @overtaking, next)
}

spec fn are_fair(stretches: [Stretch], joints: [Joint], overtaking: Overtaking, next: Int) -> Bool {
  every waiter, joint in joints {
    every rival in joint.rivals {
      // This is how long the waiter will have queued when its rival next slides.
      slides_first = if (waiter >= next) == (rival >= next) {
        waiter < rival
      } else {
        waiter >= next
      }

      wait = joint.queued + (if slides_first { 1 } else { 0 })
      count = overtaking.counts[waiter][rival]
      count == 0
        or (over_line(stretches[waiter]) == 0
          and is_last_turn(joints[rival], over_line(stretches[rival]), count, wait))
    }
  }
}

// Whether the `count` pieces that have overtaken a waiter are of one turn, and there'll be no
// other. A piece that has only just gone over the line still has its old `queued`, until its next
// slide.
spec fn is_last_turn(rival: Joint, over: Int, count: Int, wait: Int) -> Bool {
  0 < count <= 12
    and (if over > 0 or rival.turn.pieces > 0 { count <= rival.turn.overtakers })
    and (rival.queued + 1 < wait or (0 < over <= 20 and wait > 0))
}

proof fn sliding_is_fair(
  before: [Stretch],
  after: [Stretch],
  was: [Joint],
  now: [Joint],
  overtaking: Overtaking,
  index: Size,
) {
  require index < before.size
    and before.size == after.size == now.size
    and overtaking.has_size(now.size)
  require are_linked(before, was) and are_turns_kept(before, was)
  require every k in 0..before.size { k == index or identical(after[k], before[k]) }
  require every k, joint in now {
    joint.rivals == was[k].rivals
      and joint.turn.share == was[k].turn.share
      and joint.turn.pieces == was[k].turn.pieces
      and joint.turn.beads == was[k].turn.beads
      and joint.turn.overtakers
        == was[k].turn.overtakers
          + (if k == index and has_overtaken(before, after, joint.rivals, k) { 1 } else { 0 })
      and (k == index or joint.queued == was[k].queued)
  }

  spec (from, to) = (over_line(before[index]), over_line(after[index]))

  require from <= to <= from + 20
  require if was[index].is_merge() {
    now[index].queued == (if from == 0 { was[index].queued + 1 } else { 0 })
  }

  require if from <= 0 < to {
    every rival in was[index].rivals {
      was[rival].turn.pieces == 0
        and (was[index].turn.pieces > 0 or was[rival].queued <= now[index].queued)
    }
  }

  claim are_turns_kept(after, now)
  claim if are_fair(before, was, overtaking, index) {
    are_fair(after, now, overtaking.after(before, after, index), index + 1)
  }
}

// Passing a piece on leaves every front piece at a merge where it is, unless it has finished
// crossing, or is new to an empty stretch.
proof fn handing_over_is_fair(
  before: Network,
  after: Network,
  was: [Joint],
  now: [Joint],
  overtaking: Overtaking,
  index: Size,
  run: Run?,
) {
  require index < was.size == now.size and overtaking.has_size(now.size)
  require are_linked(before.stretches, was) and is_orderly(before.stretches, was)
  require are_turns_kept(before.stretches, was)
  require network.has_passed_on(before, after, index, run)
  require every k, joint in now {
    joint.rivals == was[k].rivals
      and joint.queued == was[k].queued
      and (k == index
        or (joint.turn.share >= was[k].turn.share
          and joint.turn == Turn { ..was[k].turn, share: joint.turn.share }))
  }

  spec (from, to) = (before.stretches[index], after.stretches[index])

  require if was[index].is_merge() and run is not none {
    turn = now[index].turn
    to.has_lost_front(from)
      and is_within_limits(turn, 0)
      and (turn.pieces == 0
        or (over_line(to) == 0 and turn.overtakers == was[index].turn.overtakers))
  } else {
    now[index].turn == was[index].turn and (not was[index].is_merge() or to.pieces == from.pieces)
  }

  claim are_turns_kept(after.stretches, now)
  claim every next: Int {
    if are_fair(before.stretches, was, overtaking, next) {
      are_fair(after.stretches, now, overtaking, next)
    }
  }

  prove every k in 0..now.size {
    (then, over) = (over_line(before.stretches[k]), over_line(after.stretches[k]))
    k == index or over == then or (then < 0 and over <= 0)
  }

  prove if was[index].is_merge() and run is not none { over_line(from) > 20 and over_line(to) <= 0 }
}
