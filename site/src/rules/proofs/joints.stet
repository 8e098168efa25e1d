// Why pieces don't overlap across a joint. A front piece stops short of whatever is beyond it. And
// a piece only appears beyond a joint from the very end of a stretch, when all the other pieces
// that are bound there are more than half a token away.
part of mill

// ## What the mill's claims say

spec fn is_orderly(stretches: [Stretch], joints: [Joint]) -> Bool {
  every index, joint in joints {
    (joint.has_machine()
        or every next in joint.onward { are_apart(stretches[index], stretches[next]) })
      and every rival in joint.rivals {
        is_queue_behind_line(stretches[index])
          and (over_line(stretches[index]) <= 0 or over_line(stretches[rival]) <= 0)
      }
  }
}

spec fn is_clear(stretches: [Stretch], joint: Joint, index: Size) -> Bool {
  stretches[index].hopper is none
    and every next in joint.onward { are_apart(stretches[index], stretches[next]) }
}

// Whether the front piece on one stretch is clear of the last piece on the next.
spec fn are_apart(behind: Stretch, ahead: Stretch) -> Bool {
  front = behind.pieces.first() else return true
  last = ahead.pieces.last() else return true
  2 * (behind.length - front.at + last.at) >= front.run.length() + last.run.length()
}

// Whether a front piece had reached the end of its stretch before a slide, or has caught up with a
// piece beyond it.
spec fn is_blocked(before: Mill, after: Mill, index: Size) -> Bool {
  before.network.stretches[index].arrival() is not none or any next in after.joints[index].onward {
    is_touching(after.network.stretches[index], after.network.stretches[next])
  }
}

spec fn is_touching(behind: Stretch, ahead: Stretch) -> Bool {
  front = behind.pieces.first() else return false
  last = ahead.pieces.last() else return false
  2 * (behind.length - front.at + last.at) <= front.run.length() + last.run.length()
}

// How far a stretch's front piece has its nose over the line at a merge. It's 0 while that piece
// waits there, and less if it hasn't come that far, or there's none.
spec fn over_line(stretch: Stretch) -> Int {
  front = stretch.pieces.first() else return -1
  front.nose() - line_on(stretch)
}

spec fn is_queue_behind_line(stretch: Stretch) -> Bool {
  every k in 1..stretch.pieces.size { stretch.pieces[k].nose() <= line_on(stretch) }
}

spec fn line_on(stretch: Stretch) -> Int { stretch.length - 150 }

// Each joint lists the stretches that its ribbons go on to, and none of those begins at a spool.
spec fn is_wired(network: Network, joints: [Joint]) -> Bool {
  are_linked(network.stretches, joints) and every index, joint in joints {
    every id in 0..beads.max_ribbons {
      (if network.stretches[index].carries.has(id)
          and network.next_stretch(index, id) is some(next) {
        joint.onward.has(next)
      }) and every next in joint.onward { network.first_stretch(id) != next }
    }
  }
}

// Stretches that lead to the same one are rivals, and each has room for a token to wait.
spec fn are_linked(stretches: [Stretch], joints: [Joint]) -> Bool {
  joints.size == stretches.size and every index, joint in joints {
    joint.leg.length == stretches[index].length >= 290
      and not (joint.is_merge() and (joint.leg.has_socket or joint.is_loom()))
      and every next in joint.onward { next < index }
      and every rival in joint.rivals {
        rival < joints.size and rival != index and joints[rival].rivals.has(index)
      }
      and every other in 0..joints.size {
        every next in joint.onward {
          if other != index and joints[other].onward.has(next) { joint.rivals.has(other) }
        }
      }
  }
}

// ## Why each move keeps them

proof fn sliding_is_orderly(before: [Stretch], after: [Stretch], joints: [Joint], index: Size) {
  require index < before.size == after.size
    and are_linked(before, joints)
    and is_orderly(before, joints)
  require every k in 0..before.size { k == index or identical(after[k], before[k]) }

  spec (was, now, joint) = (before[index], after[index], joints[index])

  require now.length == was.length and now.pieces.size == was.pieces.size
  require every k, piece in now.pieces {
    piece.run == was.pieces[k].run and piece.at >= was.pieces[k].at
  }

  require joint.has_machine() or every next in joint.onward { are_apart(now, before[next]) }
  require every rival in joint.rivals {
    is_queue_behind_line(now) and (over_line(now) <= 0 or over_line(before[rival]) <= 0)
  }

  claim is_orderly(after, joints)
}

proof fn sending_is_orderly(
  before: [Stretch],
  after: [Stretch],
  joints: [Joint],
  index: Size,
  bead: Run,
) {
  require index < before.size == after.size
    and are_linked(before, joints)
    and is_orderly(before, joints)
  require every k in 0..before.size { k == index or identical(after[k], before[k]) }
  require after[index].has_gained(before[index], bead)
  require every joint in joints { not joint.onward.has(index) }
  claim is_orderly(after, joints)
}

// A machine may pass on anything, but any other joint only passes on the piece that has reached it.
proof fn handing_over_is_orderly(
  before: Network,
  after: Network,
  joints: [Joint],
  index: Size,
  run: Run?,
) {
  require index < joints.size and is_wired(before, joints) and is_orderly(before.stretches, joints)
  require network.has_passed_on(before, after, index, run)

  spec (was, now, joint) = (before.stretches[index], after.stretches[index], joints[index])

  require (joint.has_machine() and joint.leg.has_socket)
    or joint.is_loom()
    or run is none
    or (run == was.arrival() and now.has_lost_front(was))

  claim is_orderly(after.stretches, joints)
}

proof fn same_joints(before: Network, after: Network, was: [Joint], now: [Joint]) {
  require is_wired(before, was) and is_orderly(after.stretches, was)
  require network.has_same_track(before, after)
  require now.size == was.size and every k, joint in now {
    joint.leg == was[k].leg
      and joint.onward == was[k].onward
      and joint.rivals == was[k].rivals
      and joint.has_machine() == was[k].has_machine()
  }

  claim is_wired(after, now) and is_orderly(after.stretches, now)
}
