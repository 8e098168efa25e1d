// Merges, where tracks take turns to go on along one stretch. In each tick, a track's front piece
// slides up to a line and over it if it has the right of way. Once it has finished crossing, the
// merge's setting says whether that track's turn goes on.
part of mill

// The line is this far short of the merge. That's more than half of the longest token, so a piece
// that waits with its nose there is clear of whatever goes through.
const merge_clearance = 150

const longest_run = 12
const favored_turn = 3

// No track is shut out, so at most this many pieces get past one that waits, whatever their share.
const most_overtakers = 12

// `favor` names a track by a ribbon that it carries.
pub type Setting = take_turns | keep_runs | favor(RibbonId) | even_shares

// The turn that a track is having, or will have next. It's counted under every setting, since that
// can change at any time. `share` is the largest piece that has crossed from another track since
// this one's last turn. `pieces` and `beads` are what has finished crossing, and `overtakers` the
// pieces that have gone over the line while another track's was waiting there.
pub data Turn { share: Count = 1, pieces: Size = 0, beads: Size = 0, overtakers: Size = 0 }

// A track as it comes to a merge. `queued` is how long its front piece has waited at the line.
pub data Approach { queued: Size = 0, turn: Turn = Turn {} }

pub fn Mill.steer(edit self, onward: Size, setting: Setting) { @settings[onward] = setting }

// ## Going over the line

fn Mill.slide_to_merge(edit self, index: Size) {
  proved require index < @joints.size and @joints[index].is_merge()
  spec was = (old @network).stretches[index]

  // A piece goes over the line only when no other track is having its turn. Unless its own track
  // is, no other piece has waited longer.
  claim if over_line(was) <= 0 < over_line(@network.stretches[index]) { is_turn_of(self, index) }

  claim if not was.pieces.is_empty() {
    @approaches[index].queued
      == (if over_line(was) == 0 { old @approaches[index].queued + 1 } else { 0 })
  }

  // The merge holds a front piece up only while it's another track's turn.
  claim if @network.stretches[index].pieces.first() is some(held) and held.is_held_up {
    (over_line(was) <= 0 and not is_turn_of(self, index)) or is_blocked(old self, self, index)
  }

  // Each piece that goes over the line is counted against those that wait.
  claim if not was.pieces.is_empty() {
    @overtaking == (old @overtaking).after(old @network.stretches, @network.stretches, index)
  }

  // It's one of its turn's overtakers just if a piece is waiting there. No turn changes otherwise.
  claim every k, joint in @joints {
    (before, after) = ((old @approaches)[k].turn, @approaches[k].turn)
    if k == index and has_overtaken(old @network.stretches, @network.stretches, joint.rivals, k) {
      after == Turn { ..before, overtakers: before.overtakers + 1 }
    } else {
      after == before
    }
  }

  claim if (old self).is_fair_mid_tick(index) { @is_fair_mid_tick(index + 1) }

  front = @network.stretches[index].pieces.first() else return
  joint = @joints[index]
  line = joint.leg.length - merge_clearance
  @approaches[index].queued = if front.nose() == line { @approaches[index].queued + 1 } else { 0 }

  var front_stop = joint.stop_for(@network.stretches, front.run)
  if not @has_right_of_way(index) { front_stop = min(front_stop, line - front.run.length() / 2) }

  was_behind = front.nose() <= line
  @network.slide(index, joint.leg.gauge.speed, front_stop, line)
  if was_behind and is_overtaking(@network.stretches, joint.rivals, index) {
    @approaches[index].turn.overtakers += 1
  }

  @overtaking = proof_only(@overtaking.after(old @network.stretches, @network.stretches, index))
  proof sliding_is_fair(
    old @network.stretches,
    @network.stretches,
    @joints,
    old @approaches,
    @approaches,
    old @overtaking,
    index,
  )
  proof sliding_is_orderly(old @network.stretches, @network.stretches, @joints, index)
}

// One track has a merge at a time, and when its turn ends, the piece that has waited longest goes.
// So two busy tracks that take turns interleave piece by piece, which is what breaks up their runs.
fn Mill.has_right_of_way(self, index: Size) -> Bool {
  @is_having_turn(index)
    or @joints[index].rivals.all(
      rival => not @is_having_turn(rival) and @approaches[rival].queued <= @approaches[index].queued
    )
}

fn Mill.is_having_turn(self, index: Size) -> Bool {
  @approaches[index].turn.pieces > 0 or is_crossing(@network.stretches[index])
}

fn is_waiting(stretch: Stretch) -> Bool {
  stretch.pieces.first() is some(front) and front.nose() == stretch.length - merge_clearance
}

fn is_crossing(stretch: Stretch) -> Bool {
  stretch.pieces.first() is some(front) and front.nose() > stretch.length - merge_clearance
}

fn is_overtaking(stretches: [Stretch], rivals: [Size], index: Size) -> Bool {
  rivals.any(rival => is_waiting(stretches[rival])) and is_crossing(stretches[index])
}

// ## Finishing a crossing

fn Mill.work_merge(edit self, index: Size) {
  proved require index < @joints.size and @joints[index].is_merge()
  spec was = (old @network).stretches[index]

  // When a piece finishes crossing, its turn goes on if the next is already waiting at the line,
  // and the setting that the merge has now allows another. Nothing else ends a turn.
  spec turn = (old @approaches)[index].turn
  claim if @network.stretches[index].pieces.size < was.pieces.size {
    (now, last, after) = (@network.stretches[index], was.pieces[0].run, @approaches[index].turn)
    if over_line(now) == 0
        and allows_another(@settings[@joints[index].onward[0]], turn, now, last) {
      (after.pieces, after.beads) == (turn.pieces + 1, turn.beads + last.count)
        and (after.share, after.overtakers) == (turn.share, turn.overtakers)
    } else {
      // Nothing over or short is carried to a later turn.
      (after.share, after.pieces, after.beads, after.overtakers) == (1, 0, 0, 0)
    }
  } else {
    @approaches[index].turn == turn
  }

  // Under any setting, it raises the share of each other track at that merge to its own count.
  claim every other, approach in @approaches {
    before = (old @approaches)[other].turn
    if @network.stretches[index].pieces.size < was.pieces.size
        and @joints[index].rivals.has(other) {
      approach.turn == Turn { ..before, share: max(before.share, was.pieces[0].run.count) }
    } else {
      other == index or approach.turn == before
    }
  }

  claim if (old self).is_fair_mid_tick(index + 1) { @is_fair_mid_tick(index + 1) }

  run = @joints[index].work(edit @network, index, @tick)
  if run is some(crossed) {
    joint = @joints[index]
    @approaches[index].turn.count_in(crossed, @network.stretches[index], @settings[joint.onward[0]])
    raise_shares(edit @approaches, joint.rivals, crossed.count)
  }

  proof handing_over_is_orderly(old @network, @network, old @joints, index, run)
  proof handing_over_is_fair(
    old @network,
    @network,
    old @joints,
    old @approaches,
    @approaches,
    @overtaking,
    index,
    run,
  )
  proof same_joints(old @network, @network, old @joints, @joints)
}

// Counts the piece that has finished crossing from this track, and ends the turn unless the next
// may follow it. A merge never waits for a piece that hasn't come to the line.
fn Turn.count_in(edit self, last: Run, track: Stretch, setting: Setting) {
  @pieces += 1
  @beads += last.count
  if not (is_waiting(track) and setting.lets_follow(self, last, track)) { self = Turn {} }
}

// Whether the piece that's waiting on a track may follow the last one over, in the same turn.
fn Setting.lets_follow(self, turn: Turn, last: Run, track: Stretch) -> Bool {
  next = track.pieces[0].run
  match self {
    :take_turns => false
    :keep_runs =>
      turn.pieces < longest_run and next.ribbon == last.ribbon and next.color == last.color
    :favor(ribbon) => turn.pieces < favored_turn and track.carries.has(ribbon)
    :even_shares => turn.beads < turn.share and turn.overtakers < most_overtakers
  }
}

fn raise_shares(edit approaches: [Approach], tracks: [Size], count: Count) {
  claim approaches.size == old approaches.size and every k, approach in approaches {
    was = (old approaches)[k]
    share = if tracks.has(k) { max(was.turn.share, count) } else { was.turn.share }
    identical(approach, Approach { ..was, turn: Turn { ..was.turn, share } })
  }

  for track in tracks {
    approaches[track].turn.share = max(approaches[track].turn.share, count)
  }
}
