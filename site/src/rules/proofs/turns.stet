// Why no track is shut out of a merge. A turn takes at most twelve pieces past one that waits. And
// a track that has had a turn since a piece came to the line has waited less than that piece, so it
// can't begin another.
part of mill

// ## What the mill's claims say

// Whether no other track is having its turn, and this one either is or has waited longest.
spec fn is_turn_of(mill: Mill, index: Size) -> Bool {
  every rival in mill.joints[index].rivals {
    over_line(mill.network.stretches[rival]) <= 0
      and mill.approaches[rival].turn.pieces == 0
      and (mill.approaches[index].turn.pieces > 0
        or mill.approaches[rival].queued <= mill.approaches[index].queued)
  }
}

// A turn only goes on for a piece that has come to the line, and the other tracks wait for it.
spec fn are_turns_kept(stretches: [Stretch], joints: [Joint], approaches: [Approach]) -> Bool {
  every index, joint in joints {
    crossing = if joint.is_merge() and over_line(stretches[index]) > 0 { 1 } else { 0 }
    is_within_limits(approaches[index].turn, crossing)
      and if approaches[index].turn.pieces > 0 {
        joint.is_merge() and over_line(stretches[index]) >= 0 and every rival in joint.rivals {
          approaches[rival].turn.pieces == 0 and over_line(stretches[rival]) <= 0
        }
      }
  }
}

// A turn only gets past twelve pieces while it's short of its share, and never takes more than
// twelve past a piece that waits. `crossing` is 1 if it has a piece over the line, or else 0.
spec fn is_within_limits(turn: Turn, crossing: Int) -> Bool {
  (turn.pieces < 12 or turn.beads < turn.share)
    and turn.overtakers <= turn.pieces + crossing
    and turn.overtakers < 12 + crossing
}

// Whether a stretch's front piece has gone over the line while a rival's was waiting there.
spec fn has_overtaken(before: [Stretch], now: [Stretch], rivals: [Size], index: Size) -> Bool {
  over_line(before[index]) <= 0 < over_line(now[index])
    and any rival in rivals { over_line(now[rival]) == 0 }
}

// Whether a setting lets the front piece on this stretch follow `last`, which has just crossed.
// `turn` doesn't have that piece or its beads in it yet.
spec fn allows_another(setting: Setting, turn: Turn, stretch: Stretch, last: Run) -> Bool {
  if setting == :even_shares {
    turn.beads + last.count < turn.share and turn.overtakers < 12
  } else {
    turn.pieces + 1 < longest_turn(setting, stretch, last)
  }
}

// The most pieces that a turn can have, if the front piece on this stretch follows `last` in it.
spec fn longest_turn(setting: Setting, stretch: Stretch, last: Run) -> Int {
  next = stretch.pieces.first() else return 1
  match setting {
    :keep_runs if (next.run.ribbon, next.run.color) == (last.ribbon, last.color) => 12
    :favor(ribbon) if stretch.carries.has(ribbon) => 3
    else => 1
  }
}

// `counts[waiter][other]` is how many pieces from one stretch have gone over the line since the
// front piece on another came to wait there. It's 0 if that piece isn't waiting.
spec data Overtaking { counts: List<List<Int>> }

spec fn Overtaking.has_size(self, size: Int) -> Bool {
  @counts.size == size and every row in @counts { row.size == size }
}

// What that becomes when one stretch slides.
spec fn Overtaking.after(self, before: [Stretch], now: [Stretch], index: Size) -> Overtaking {
  require @has_size(now.size) and index < before.size == now.size

  went_over = over_line(before[index]) <= 0 < over_line(now[index])
  Overtaking {
    counts: range_list(0, now.size).map(waiter => range_list(0, now.size).map(other => {
      if over_line(now[waiter]) != 0 {
        0
      } else {
        @counts[waiter][other] + (if other == index and went_over { 1 } else { 0 })
      }
    })),
  }
}

// While a piece waits at a merge's line, at most twelve from each other track cross it first.
pub spec fn Mill.shuts_nobody_out(self) -> Bool {
  every waiter, joint in @joints {
    every rival in joint.rivals { @overtaking.counts[waiter][rival] <= 12 }
  }
}

// ## Why it stays so

// Whether, between one tick and the next, each track that has overtaken a waiting piece has done so
// in a single turn, and can't begin another before that piece goes.
pub spec fn Mill.is_fair(self) -> Bool { @is_fair_mid_tick(0) }

// The same partway through a tick, when only the stretches before `next` have slid.
spec fn Mill.is_fair_mid_tick(self, next: Int) -> Bool {
  are_fair(@network.stretches, @joints, @approaches, @overtaking, next)
}

spec fn are_fair(
  stretches: [Stretch],
  joints: [Joint],
  approaches: [Approach],
  overtaking: Overtaking,
  next: Int,
) -> Bool {
  every waiter, joint in joints {
    every rival in joint.rivals {
      // This is how long the waiter will have queued when its rival next slides.
      slides_first = if (waiter >= next) == (rival >= next) {
        waiter < rival
      } else {
        waiter >= next
      }

      wait = approaches[waiter].queued + (if slides_first { 1 } else { 0 })
      count = overtaking.counts[waiter][rival]
      count == 0
        or (over_line(stretches[waiter]) == 0
          and is_last_turn(approaches[rival], over_line(stretches[rival]), count, wait))
    }
  }
}

// Whether the `count` pieces that have overtaken a waiter are of one turn, and there'll be no
// other. A piece that has only just gone over the line still has its old `queued`, until its next
// slide.
spec fn is_last_turn(rival: Approach, over: Int, count: Int, wait: Int) -> Bool {
  0 < count <= 12
    and (if over > 0 or rival.turn.pieces > 0 { count <= rival.turn.overtakers })
    and (rival.queued + 1 < wait or (0 < over <= 20 and wait > 0))
}

proof fn sliding_is_fair(
  before: [Stretch],
  after: [Stretch],
  joints: [Joint],
  was: [Approach],
  now: [Approach],
  overtaking: Overtaking,
  index: Size,
) {
  require index < before.size
    and before.size == after.size == was.size == now.size
    and overtaking.has_size(now.size)
  require are_linked(before, joints) and are_turns_kept(before, joints, was)
  require every k in 0..before.size { k == index or identical(after[k], before[k]) }
  require every k, approach in now {
    approach.turn.share == was[k].turn.share
      and approach.turn.pieces == was[k].turn.pieces
      and approach.turn.beads == was[k].turn.beads
      and approach.turn.overtakers
        == was[k].turn.overtakers
          + (if k == index and has_overtaken(before, after, joints[k].rivals, k) { 1 } else { 0 })
      and (k == index or approach.queued == was[k].queued)
  }

  spec (from, to) = (over_line(before[index]), over_line(after[index]))

  require from <= to <= from + 20
  require now[index].queued == (if from == 0 { was[index].queued + 1 } else { 0 })
  require if from <= 0 < to {
    every rival in joints[index].rivals {
      was[rival].turn.pieces == 0
        and (was[index].turn.pieces > 0 or was[rival].queued <= now[index].queued)
    }
  }

  claim are_turns_kept(after, joints, now)
  claim if are_fair(before, joints, was, overtaking, index) {
    are_fair(after, joints, now, overtaking.after(before, after, index), index + 1)
  }
}

// Passing a piece on leaves every front piece at a merge where it is, unless it has finished
// crossing, or is new to an empty stretch.
proof fn handing_over_is_fair(
  before: Network,
  after: Network,
  joints: [Joint],
  was: [Approach],
  now: [Approach],
  overtaking: Overtaking,
  index: Size,
  run: Run?,
) {
  require index < joints.size
    and joints.size == was.size == now.size
    and overtaking.has_size(now.size)
  require are_linked(before.stretches, joints) and is_orderly(before.stretches, joints)
  require are_turns_kept(before.stretches, joints, was)
  require network.has_passed_on(before, after, index, run)
  require every k, approach in now {
    approach.queued == was[k].queued
      and (k == index
        or (approach.turn.share >= was[k].turn.share
          and approach.turn == Turn { ..was[k].turn, share: approach.turn.share }))
  }

  spec (from, to) = (before.stretches[index], after.stretches[index])

  require if joints[index].is_merge() and run is not none {
    turn = now[index].turn
    to.has_lost_front(from)
      and is_within_limits(turn, 0)
      and (turn.pieces == 0
        or (over_line(to) == 0 and turn.overtakers == was[index].turn.overtakers))
  } else {
    now[index].turn == was[index].turn
      and (not joints[index].is_merge() or to.pieces == from.pieces)
  }

  claim are_turns_kept(after.stretches, joints, now)
  claim every next: Int {
    if are_fair(before.stretches, joints, was, overtaking, next) {
      are_fair(after.stretches, joints, now, overtaking, next)
    }
  }

  prove every k in 0..now.size {
    (then, over) = (over_line(before.stretches[k]), over_line(after.stretches[k]))
    k == index or over == then or (then < 0 and over <= 0)
  }

  prove if joints[index].is_merge() and run is not none {
    over_line(from) > 20 and over_line(to) <= 0
  }
}
