// The traffic on a network: spools that feed it, merges that take turns, presses and looms. It only
// chooses among the network's moves, so nothing here can lose a bead or put one out of order.
import random
import ./beads { Count, RibbonId, Run }
import ./merge { Setting, Turn }
import ./network { Network, Plan, has_passed_on, keeps_history }
import ./patterns { Pattern }
import ./press { Kind, Press }
import ./stretch { Stretch }
import ./timing { Passing }

part proofs/joints
part proofs/turns

// Speeds are in hundredths of a bead for each tick.
pub table Gauge | speed: u8 {
  wide          | 20
  narrow        | 7
}

// Pieces wait for their turn with their noses this far short of a merge. That's more than half of
// the longest token, so they're clear of whatever goes through.
const merge_clearance = 150

// This leaves room for the longest token to wait, with its middle at the near end.
const shortest_stretch = merge_clearance + 140

// How many ticks a spool takes to thread a bead, and a loom to weave one. A loom weaves whatever
// arrives, but it's slow to pick beads off a token.
pub const threading_ticks = 11
const weaving_ticks = 7
const picking_ticks = 26

pub data Leg {
  length: Size,
  carries: List<RibbonId>,
  gauge: Gauge = :wide,
  has_socket: Bool = false,
}

// The far end of a stretch. `onward` lists the stretches that leave it, and `rivals` the others
// that end there. `queued` is how long the front piece has waited to merge, and `busy` how long a
// loom will be at its last bead. `passed` is the last thing that went through, and when. A press
// that's taken away leaves its tray, until all that was inside it has rolled on.
pub data Joint {
  leg: Leg,
  onward: List<Size>,
  rivals: List<Size>,
  press: Press? = none,
  has_tray: Bool = false,
  queued: Size = 0,
  turn: Turn = Turn {},
  busy: Size = 0,
  passed: Passing? = none,
}

pub data Spool { pattern: Pattern, is_running: Bool = true, busy: Size = 0 }

// A merge is known by the stretch that leaves it, and `settings` has a place for every stretch.
// `overtaking` is only for the proofs, and takes no memory.
pub type Mill {
  pub readonly network: Network,
  pub readonly joints: List<Joint>,
  pub readonly settings: List<Setting>,
  pub readonly spools: List<Spool>,
  pub readonly tick: Size = 0,
  rng: random.Rng,
  overtaking: ProofOnly<Overtaking>,
}
  claim is_wired(@network, @joints)
  // Pieces only overlap inside a machine, and cross a merge one at a time.
  claim is_orderly(@network.stretches, @joints)
  // One track has its turn at a time, and only while it has a piece at the line or over it.
  claim are_turns_kept(@network.stretches, @joints)
  // Only the traffic changes a turn or a share. Steering the merge doesn't.
  claim every method except [slide, work_joint, step] { @turns() == (old self).turns() }
  claim @settings.size == @joints.size and @overtaking.has_size(@joints.size)
  // Only a slide takes a piece over the line, and no whole tick lets a track have a second turn
  // while a piece waits.
  claim every method except [slide, step] { @overtaking == old @overtaking }
  claim every method except [slide] {
    if (old self).is_fair(0) { @is_fair(0) }
  }
  // A machine is only ever in a socket.
  claim every joint in @joints { joint.leg.has_socket or not joint.has_machine() }
  // Beads are only held inside a machine or a loom, which has a window to show them.
  claim every index, joint in @joints {
    joint.has_machine() or joint.is_loom() or @network.stretches[index].hopper is none
  }
  // Its network is never swapped for another, which would lose every bead.
  claim every method { keeps_history(old @network, @network) }
  // Only the player moves a press, steers a merge, changes a pattern or stops a spool.
  claim every method except [set_press] { @presses() == (old self).presses() }
  claim every method except [steer] { @settings == old @settings }
  claim every method except [set_pattern] { @patterns() == (old self).patterns() }
  claim every method except [set_running] { @switches() == (old self).switches() }
  // Only a step takes time, and it takes one tick.
  claim every method except [step] { @tick == old @tick }

pub spec fn Mill.patterns(self) -> List<Pattern> { @spools.map(spool => spool.pattern) }

spec fn Mill.turns(self) -> List<Turn> { @joints.map(joint => joint.turn) }

pub spec fn Mill.switches(self) -> List<Bool> { @spools.map(spool => spool.is_running) }

// The kind of press, if any, at each joint.
pub spec fn Mill.presses(self) -> List<Kind?> { @joints.map(joint => joint.press?.kind) }

// Nor do two pieces overlap as they come to a merge by different stretches.
pub proof fn merging_pieces_are_apart(mill: Mill, index: Size, rival: Size) {
  require index < mill.joints.size and mill.joints[index].rivals.has(rival)

  spec one = mill.network.stretches[index]
  spec other = mill.network.stretches[rival]
  claim every a in one.pieces {
    every b in other.pieces {
      2 * (one.length - a.at + other.length - b.at) >= a.run.length() + b.run.length()
    }
  }
}

// `legs` runs from the looms back to the spools, and there's a pattern for each ribbon. This panics
// if the layout could make pieces overlap.
pub fn Mill.new(legs: [Leg], patterns: [Pattern]) -> Mill {
  claim result.presses().all(kind => kind is none)
  claim result.settings.all(setting => setting == :take_turns) and result.is_fair(0)

  network = Network(legs.map(leg => Plan { length: leg.length, carries: leg.carries }))
  onward =
    List.filled_by(legs.size, k => legs[k].carries.filter_map(id => network.next_stretch(k, id)))
  joints = List.filled_by(legs.size, k => {
    rivals = List
      .filled_by(legs.size, other => Size(other))
      .filter(other => other != k and onward[other].any(next => onward[k].has(next)))
    Joint { leg: legs[k], onward: onward[k], rivals }
  })

  if not has_room_at_joints(network, joints) { panic("a layout leaves no room for pieces to pass") }

  // These are the parts of `is_wired`, one at a time.
  prove every k, joint in joints { joint.leg == legs[k] and joint.onward == onward[k] }
  prove every k, joint in joints {
    every next in joint.onward { next < k }
  }

  prove every k, joint in joints {
    every rival in joint.rivals {
      rival < legs.size and rival != k and any next in onward[k] { onward[rival].has(next) }
    }
  }

  prove every k, joint in joints {
    every other in 0..legs.size {
      every next in onward[k] {
        if other != k and onward[other].has(next) { joint.rivals.has(other) }
      }
    }
  }

  prove every k in 0..legs.size {
    every id in legs[k].carries {
      if network.next_stretch(k, id) is some(next) { onward[k].has(next) }
    }
  }

  prove are_linked(network.stretches, joints)
  Mill {
    network,
    joints,
    settings: List.filled(legs.size, Setting.take_turns),
    spools: patterns.map(pattern => Spool { pattern }),
    rng: random.new(73),
    overtaking: proof_only(
      Overtaking { counts: range_list(0, legs.size).map(_ => range_list(0, legs.size).map(_ => 0)) }
    ),
  }
}

// No stretch is too short, no socket is at a merge, and no spool feeds a stretch that another
// stretch does. In any of those places, one piece could be put down on another.
fn has_room_at_joints(network: Network, joints: [Joint]) -> Bool {
  joints.all(
    joint => joint.leg.length >= shortest_stretch
      and not (joint.leg.has_socket and joint.is_merge())
  )
    and every id in 0..beads.max_ribbons {
      joints.all(joint => joint.onward.all(next => network.first_stretch(id) != next))
    }
}

pub fn Joint.is_loom(self) -> Bool { @onward.is_empty() }

pub fn Joint.has_machine(self) -> Bool { @press is not none or @has_tray }

pub fn Joint.is_merge(self) -> Bool { not @rivals.is_empty() }

// Puts a press in a socket, or takes it out. Whatever the old one held rolls on as loose beads.
pub fn Mill.set_press(edit self, index: Size, kind: Kind?) {
  require @joints[index].leg.has_socket

  has_tray = kind is none and @needs_cover(index)
  @joints[index].press = kind.map(chosen => Press(chosen, @network, index))
  @joints[index].has_tray = has_tray
}

// Whether a joint has beads in its hopper, or a piece that has run up onto the one beyond it.
fn Mill.needs_cover(self, index: Size) -> Bool {
  claim result == not is_clear(@network.stretches, @joints[index], index)

  stretch = @network.stretches[index]
  stretch.hopper is not none
    or (stretch.pieces.first() is some(front) and front.at > @stop_for(index, front.run))
}

pub fn Mill.steer(edit self, onward: Size, setting: Setting) { @settings[onward] = setting }

pub fn Mill.set_pattern(edit self, ribbon: RibbonId, pattern: Pattern) {
  @spools[ribbon].pattern = pattern
}

pub fn Mill.set_running(edit self, ribbon: RibbonId, is_running: Bool) {
  @spools[ribbon].is_running = is_running
}

// The stretches nearest the looms move first, which makes room for those behind them.
pub fn Mill.step(edit self) {
  claim @tick == old @tick + 1

  @tick += 1
  for index in 0..@joints.size {
    invariant if (old self).is_fair(0) { @is_fair(index) }

    @slide(index)
    @work_joint(index)
    @lift_tray(index)
  }

  for ribbon in 0..@spools.size { @thread(ribbon) }
}

fn Mill.slide(edit self, index: Size) {
  spec was = (old @network).stretches[index]

  // A piece goes over the line at a merge only when no other track is having its turn. Unless its
  // own track is, no other piece has waited longer.
  claim if is_behind_line(was) and not is_behind_line(@network.stretches[index]) {
    is_turn_of(self, index)
  }

  claim if @joints[index].is_merge() and was.pieces.first() is some(waiting) {
    @joints[index].queued
      == (if waiting.nose() == was.length - 150 { old @joints[index].queued + 1 } else { 0 })
  }

  // And nothing else holds a front piece up, but for the end of its stretch, or a piece that it
  // has caught up with.
  claim if @network.stretches[index].pieces.first() is some(held) and held.is_held_up {
    was.arrival() is not none
      or (is_behind_line(was) and not is_turn_of(self, index))
      or any next in @joints[index].onward {
        is_touching(@network.stretches[index], @network.stretches[next])
      }
  }

  // Each piece that goes over the line is counted against those that wait.
  claim if not was.pieces.is_empty() {
    @overtaking == (old @overtaking).after(old @network.stretches, @network.stretches, index)
  }

  // It's one of its turn's overtakers just if a piece is waiting there. No turn changes otherwise.
  claim every k, joint in @joints {
    before = (old @joints)[k].turn
    if k == index and has_overtaken(old @network.stretches, @network.stretches, joint.rivals, k) {
      joint.turn == Turn { ..before, overtakers: before.overtakers + 1 }
    } else {
      joint.turn == before
    }
  }

  claim if (old self).is_fair(index) { @is_fair(index + 1) }

  front = @network.stretches[index].pieces.first() else return
  leg = @joints[index].leg

  // A piece can go right into a press.
  var front_stop = leg.length, stop_line = leg.length
  if @joints[index].press is none { front_stop = @stop_for(index, front.run) }
  if @joints[index].is_merge() {
    stop_line -= merge_clearance
    @joints[index].queued = if front.nose() == stop_line { @joints[index].queued + 1 } else { 0 }
    if not @has_right_of_way(index) {
      front_stop = min(front_stop, stop_line - front.run.length() / 2)
    }
  }

  was_behind = front.nose() <= stop_line
  @network.slide(index, leg.gauge.speed, front_stop, stop_line)
  if was_behind and is_overtaking(@network.stretches, @joints[index].rivals, index) {
    @joints[index].turn.overtakers += 1
  }

  @overtaking = proof_only(@overtaking.after(old @network.stretches, @network.stretches, index))
  proof sliding_is_fair(
    old @network.stretches,
    @network.stretches,
    old @joints,
    @joints,
    old @overtaking,
    index,
  )
  proof sliding_is_orderly(old @network.stretches, @network.stretches, old @joints, index)
  proof same_joints(old @network, @network, old @joints, @joints)
}

// How far a front piece can go before it touches one that has just left.
fn Mill.stop_for(self, index: Size, run: Run) -> Int {
  claim result <= @joints[index].leg.length and every next in @joints[index].onward {
    if @network.stretches[next].pieces.last() is some(last) {
      2 * (@joints[index].leg.length - result + last.at) >= run.length() + last.run.length()
    }
  }

  claim result == @joints[index].leg.length or any next in @joints[index].onward {
    @network.stretches[next].pieces.last() is some(last)
      and 2 * (@joints[index].leg.length - result + last.at) == run.length() + last.run.length()
  }

  joint = @joints[index]
  var stop = joint.leg.length
  for next in joint.onward {
    last = @network.stretches[next].pieces.last() else continue
    stop = min(stop, joint.leg.length + last.at - stretch.spacing(run, last.run))
  }

  stop
}

// One track has a merge at a time, and when its turn ends, the piece that has waited longest goes.
// So two busy tracks that take turns interleave piece by piece, which is what breaks up their runs.
fn Mill.has_right_of_way(self, index: Size) -> Bool {
  @is_having_turn(index)
    or @joints[index].rivals.all(
      rival => not @is_having_turn(rival) and @joints[rival].queued <= @joints[index].queued
    )
}

fn Mill.is_having_turn(self, index: Size) -> Bool {
  @joints[index].turn.pieces > 0 or is_crossing(@network.stretches[index])
}

fn is_waiting(stretch: Stretch) -> Bool {
  stretch.pieces.first() is some(front) and front.nose() == stretch.length - merge_clearance
}

fn is_crossing(stretch: Stretch) -> Bool {
  stretch.pieces.first() is some(front) and front.nose() > stretch.length - merge_clearance
}

fn is_overtaking(stretches: [Stretch], rivals: [Size], index: Size) -> Bool {
  rivals.any(rival => is_waiting(stretches[rival])) and is_crossing(stretches[index])
}

// What a joint's `turn` becomes, now that this run has finished crossing its merge. A merge never
// waits for a piece that hasn't come to the line.
fn turn_after(run: Run, joint: Joint, stretch: Stretch, setting: Setting) -> Turn {
  if not is_waiting(stretch) { return Turn {} }
  turn = Turn { ..joint.turn, pieces: joint.turn.pieces + 1, beads: joint.turn.beads + run.count }
  if setting.lets_follow(stretch.carries, turn, run, stretch.pieces[0].run) {
    turn
  } else {
    Turn {}
  }
}

fn raise_shares(edit joints: [Joint], tracks: [Size], count: Count) {
  claim joints.size == old joints.size and every k, joint in joints {
    was = (old joints)[k]
    share = if tracks.has(k) { max(was.turn.share, count) } else { was.turn.share }
    identical(joint, Joint { ..was, turn: Turn { ..was.turn, share } })
  }

  for track in tracks {
    joints[track].turn.share = max(joints[track].turn.share, count)
  }
}

fn Mill.work_joint(edit self, index: Size) {
  // When a piece finishes crossing a merge, its turn goes on if the next is already waiting at the
  // line, and the setting that the merge has now allows another. Nothing else ends a turn.
  spec was = (old @network).stretches[index]
  spec turn = (old @joints)[index].turn
  claim if @joints[index].is_merge() and @network.stretches[index].pieces.size < was.pieces.size {
    (now, last, after) = (@network.stretches[index], was.pieces[0].run, @joints[index].turn)
    if over_line(now) == 0
        and allows_another(@settings[@joints[index].onward[0]], turn, now, last) {
      (after.pieces, after.beads) == (turn.pieces + 1, turn.beads + last.count)
        and (after.share, after.overtakers) == (turn.share, turn.overtakers)
    } else {
      // Nothing over or short is carried to a later turn.
      (after.share, after.pieces, after.beads, after.overtakers) == (1, 0, 0, 0)
    }
  } else {
    @joints[index].turn == turn
  }

  // Under any setting, it raises the share of each other track at that merge to its own count.
  claim every other, joint in @joints {
    before = (old @joints)[other].turn
    if @joints[index].rivals.has(other)
        and @network.stretches[index].pieces.size < was.pieces.size {
      joint.turn == Turn { ..before, share: max(before.share, was.pieces[0].run.count) }
    } else {
      other == index or joint.turn == before
    }
  }

  claim if (old self).is_fair(index + 1) { @is_fair(index + 1) }

  run = @joints[index].work(edit @network, index)
  if run is some(passed) {
    edit joint = @joints[index]
    joint.passed = Passing { run: passed, tick: @tick }
    if joint.is_merge() {
      joint.turn = turn_after(passed, joint, @network.stretches[index], @settings[joint.onward[0]])
      raise_shares(edit @joints, copy joint.rivals, passed.count)
    }
  }

  proof handing_over_is_orderly(old @network, @network, old @joints, index, run)
  proof handing_over_is_fair(old @network, @network, old @joints, @joints, @overtaking, index, run)
  proof same_joints(old @network, @network, old @joints, @joints)
}

fn Mill.lift_tray(edit self, index: Size) {
  // A tray goes as soon as there's nothing left for it to cover.
  claim @joints[index].has_tray
    == (old @joints[index].has_tray and not is_clear(@network.stretches, @joints[index], index))

  if not @joints[index].has_tray or @needs_cover(index) { return }
  @joints[index].has_tray = false
}

fn Joint.work(edit self, edit network: Network, index: Size) -> Run? {
  if edit @press is some(press) { return press.work(edit network, index) }
  if @is_loom() { @weave(edit network, index) } else { let_through(edit network, index) }
}

fn let_through(edit network: Network, index: Size) -> Run? {
  require index < network.stretches.size
  claim has_passed_on(old network, network, index, result)
  claim if old network.stretches[index].hopper is none {
    (was, now) = ((old network).stretches[index], network.stretches[index])
    now.hopper is none
      and if result is none {
        now.pieces == was.pieces
      } else {
        result == was.arrival() and now.has_lost_front(was)
      }
  }

  // Whatever has arrived goes on just as it is, as soon as there's room.
  claim if old network.stretches[index].hopper is none
      and (old network).stretches[index].arrival() is some(arrived)
      and (old network).next_stretch(index, arrived.ribbon) is not none {
    result == (old network).outcome(index, arrived, :whole_run)
  }

  // A press that was taken out may have left a run behind.
  if network.stretches[index].hopper is not none { return network.release(index, :one_bead) }

  run = try network.stretches[index].arrival()
  next = try network.next_stretch(index, run.ribbon)
  if not network.stretches[next].has_room_for(run) { return none }
  _ = network.gather(index)
  network.release(index, :whole_run)
}

fn Joint.weave(edit self, edit network: Network, index: Size) -> Run? {
  require index < network.stretches.size
  claim has_passed_on(old network, network, index, result)

  // A loom takes the next bead as soon as it's free, and is never busy for more than 26 ticks.
  spec door = (old network).stretches[index]
  spec next = if door.hopper is none { door.arrival() } else { door.hopper }
  claim if old @busy <= 1 and next is some(run) {
    result == (old network).outcome(index, run, :one_bead) and @busy <= 26
  } else {
    result is none and @busy == max(old @busy - 1, 0)
  }

  if @busy > 0 { @busy -= 1 }
  if @busy > 0 { return none }

  if network.stretches[index].hopper is none { _ = network.gather(index) }
  held = try network.stretches[index].hopper
  @busy = if held.count > 1 { picking_ticks } else { weaving_ticks }
  network.release(index, :one_bead)
}

// Beads are threaded by hand, so now and then there's a pause, and a press can't tell it from the
// end of a run.
fn Mill.thread(edit self, ribbon: RibbonId) {
  // A spool sends nothing but the next bead of its pattern, and only while it's running.
  spec sent = (old @network).ribbons[ribbon].sent
  spec pattern = (old @spools)[ribbon].pattern
  claim @network.ribbons[ribbon].sent == sent
    or (@spools[ribbon].is_running
      and @network.ribbons[ribbon].sent == sent + [pattern[sent.size % pattern.size]])

  // It sends one as soon as it's threaded and there's room, and the next takes 11 to 51 ticks.
  spec was = (old @spools)[ribbon]
  spec is_due = was.is_running and was.busy <= 1 and (old @network).has_room_at_spool(ribbon)
  claim (@network.ribbons[ribbon].sent.size > sent.size) == is_due
  claim if is_due {
    11 <= @spools[ribbon].busy <= 51
  } else {
    @spools[ribbon].busy == max(was.busy - 1, 0)
  }

  edit spool = @spools[ribbon]
  if spool.busy > 0 { spool.busy -= 1 }
  if spool.busy > 0 or not spool.is_running { return }

  color = patterns.color_of(spool.pattern, @network.ribbons[ribbon].sent.size)
  if not @network.send(ribbon, color) { return }
  proof sending_is_orderly(
    old @network.stretches,
    @network.stretches,
    old @joints,
    (old @network).first_stretch(ribbon) else 0,
    Run { ribbon, color },
  )
  spool.busy = threading_ticks + (if @rng.below(16) == 0 { @rng.between(10, 40) } else { 0 })
}
