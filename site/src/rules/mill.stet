// The traffic on a network: spools that feed it, merges that take turns, presses and looms. It only
// chooses among the network's moves, so nothing here can lose a bead or put one out of order.
import random
import ./beads { Count, RibbonId, Run }
import ./network { Network, Plan, has_passed_on, keeps_history }
import ./patterns { Pattern }
import ./press { Kind, Press }
import ./stretch { Stretch }
import ./timing { Passing }

part merge
part proofs/joints
part proofs/turns

// Speeds are in hundredths of a bead for each tick.
pub table Gauge | speed: u8 {
  wide          | 20
  narrow        | 7
}

// This leaves room for the longest token to wait, with its middle at the near end.
const shortest_stretch = merge_clearance + 140

// How many ticks a spool takes to thread a bead, and a loom to weave one. A loom weaves whatever
// arrives, but it's slow to pick beads off a token.
pub const threading_ticks = 11
const weaving_ticks = 7
const picking_ticks = 26

pub data Leg {
  length: Size,
  carries: List<RibbonId>,
  gauge: Gauge = :wide,
  has_socket: Bool = false,
}

// The far end of a stretch. `onward` lists the stretches that leave it, and `rivals` the others
// that end there. `busy` is how long a loom will be at its last bead. `passed` is the last thing
// that went through, and when. A press that's taken away leaves its tray, until all that was inside
// it has rolled on.
pub data Joint {
  leg: Leg,
  onward: List<Size>,
  rivals: List<Size>,
  press: Press? = none,
  has_tray: Bool = false,
  busy: Size = 0,
  passed: Passing? = none,
}

pub data Spool { pattern: Pattern, is_running: Bool = true, busy: Size = 0 }

// `settings` and `approaches` have a place for every stretch. A merge's setting is that of the
// stretch that leaves it, and its approaches are those of the stretches that end there.
// `overtaking` is only for the proofs, and takes no memory.
pub type Mill {
  pub readonly network: Network,
  pub readonly joints: List<Joint>,
  pub readonly settings: List<Setting>,
  pub readonly approaches: List<Approach>,
  pub readonly spools: List<Spool>,
  pub readonly tick: Size = 0,
  rng: random.Rng,
  overtaking: ProofOnly<Overtaking>,
}
  claim is_wired(@network, @joints)
  claim @settings.size == @approaches.size == @joints.size and @overtaking.has_size(@joints.size)
  // Pieces only overlap inside a machine, and cross a merge one at a time.
  claim is_orderly(@network.stretches, @joints)
  // One track has its turn at a time, and only while it has a piece at the line or over it.
  claim are_turns_kept(@network.stretches, @joints, @approaches)
  // Only the traffic at a merge changes a turn or a share. Steering the merge doesn't.
  claim every method except [slide_to_merge, work_merge, step] { @approaches == old @approaches }
  // Only a slide takes a piece over the line, and no whole tick lets a track have a second turn
  // while a piece waits.
  claim every method except [slide_to_merge, step] { @overtaking == old @overtaking }
  claim every method except [slide_to_merge] {
    if (old self).is_fair() { @is_fair() }
  }
  // A machine is only ever in a socket.
  claim every joint in @joints { joint.leg.has_socket or not joint.has_machine() }
  // Beads are only held inside a machine or a loom, which has a window to show them.
  claim every index, joint in @joints {
    joint.has_machine() or joint.is_loom() or @network.stretches[index].hopper is none
  }
  // Its network is never swapped for another, which would lose every bead.
  claim every method { keeps_history(old @network, @network) }
  // Only the player moves a press, steers a merge, changes a pattern or stops a spool.
  claim every method except [set_press] { @presses() == (old self).presses() }
  claim every method except [steer] { @settings == old @settings }
  claim every method except [set_pattern] { @patterns() == (old self).patterns() }
  claim every method except [set_running] { @switches() == (old self).switches() }
  // Only a step takes time, and it takes one tick.
  claim every method except [step] { @tick == old @tick }

pub spec fn Mill.patterns(self) -> List<Pattern> { @spools.map(spool => spool.pattern) }

pub spec fn Mill.switches(self) -> List<Bool> { @spools.map(spool => spool.is_running) }

// The kind of press, if any, at each joint.
pub spec fn Mill.presses(self) -> List<Kind?> { @joints.map(joint => joint.press?.kind) }

// Nor do two pieces overlap as they come to a merge by different stretches.
pub proof fn merging_pieces_are_apart(mill: Mill, index: Size, rival: Size) {
  require index < mill.joints.size and mill.joints[index].rivals.has(rival)

  spec one = mill.network.stretches[index]
  spec other = mill.network.stretches[rival]
  claim every a in one.pieces {
    every b in other.pieces {
      2 * (one.length - a.at + other.length - b.at) >= a.run.length() + b.run.length()
    }
  }
}

// `legs` runs from the looms back to the spools, and there's a pattern for each ribbon. This panics
// if the layout could make pieces overlap.
pub fn Mill.new(legs: [Leg], patterns: [Pattern]) -> Mill {
  claim result.presses().all(kind => kind is none)
  claim result.settings.all(setting => setting == :take_turns) and result.is_fair()

  network = Network(legs.map(leg => Plan { length: leg.length, carries: leg.carries }))
  onward =
    List.filled_by(legs.size, k => legs[k].carries.filter_map(id => network.next_stretch(k, id)))
  joints = List.filled_by(legs.size, k => {
    rivals = List
      .filled_by(legs.size, other => Size(other))
      .filter(other => other != k and onward[other].any(next => onward[k].has(next)))
    Joint { leg: legs[k], onward: onward[k], rivals }
  })

  if not has_room_at_joints(network, joints) { panic("a layout leaves no room for pieces to pass") }

  // These are the parts of `is_wired`, one at a time.
  prove every k, joint in joints { joint.leg == legs[k] and joint.onward == onward[k] }
  prove every k, joint in joints {
    every next in joint.onward { next < k }
  }

  prove every k, joint in joints {
    every rival in joint.rivals {
      rival < legs.size and rival != k and any next in onward[k] { onward[rival].has(next) }
    }
  }

  prove every k, joint in joints {
    every other in 0..legs.size {
      every next in onward[k] {
        if other != k and onward[other].has(next) { joint.rivals.has(other) }
      }
    }
  }

  prove every k in 0..legs.size {
    every id in legs[k].carries {
      if network.next_stretch(k, id) is some(next) { onward[k].has(next) }
    }
  }

  prove are_linked(network.stretches, joints)
  Mill {
    network,
    joints,
    settings: List.filled(legs.size, Setting.take_turns),
    approaches: List.filled(legs.size, Approach {}),
    spools: patterns.map(pattern => Spool { pattern }),
    rng: random.new(73),
    overtaking: proof_only(
      Overtaking { counts: range_list(0, legs.size).map(_ => range_list(0, legs.size).map(_ => 0)) }
    ),
  }
}

// No stretch is too short, no socket is at a merge, and no spool feeds a stretch that another
// stretch does. In any of those places, one piece could be put down on another.
fn has_room_at_joints(network: Network, joints: [Joint]) -> Bool {
  joints.all(
    joint => joint.leg.length >= shortest_stretch
      and not (joint.leg.has_socket and joint.is_merge())
  )
    and every id in 0..beads.max_ribbons {
      joints.all(joint => joint.onward.all(next => network.first_stretch(id) != next))
    }
}

pub fn Joint.is_loom(self) -> Bool { @onward.is_empty() }

pub fn Joint.has_machine(self) -> Bool { @press is not none or @has_tray }

pub fn Joint.is_merge(self) -> Bool { not @rivals.is_empty() }

// Puts a press in a socket, or takes it out. Whatever the old one held rolls on as loose beads.
pub fn Mill.set_press(edit self, index: Size, kind: Kind?) {
  require @joints[index].leg.has_socket

  has_tray = kind is none and @needs_cover(index)
  @joints[index].press = kind.map(chosen => Press(chosen, @network, index))
  @joints[index].has_tray = has_tray
}

// Whether a joint has beads in its hopper, or a piece that has run up onto the one beyond it.
fn Mill.needs_cover(self, index: Size) -> Bool {
  claim result == not is_clear(@network.stretches, @joints[index], index)

  stretch = @network.stretches[index]
  stretch.hopper is not none
    or (stretch.pieces.first() is some(front) and front.at > @stop_for(index, front.run))
}

pub fn Mill.set_pattern(edit self, ribbon: RibbonId, pattern: Pattern) {
  @spools[ribbon].pattern = pattern
}

pub fn Mill.set_running(edit self, ribbon: RibbonId, is_running: Bool) {
  @spools[ribbon].is_running = is_running
}

// The stretches nearest the looms move first, which makes room for those behind them.
pub fn Mill.step(edit self) {
  claim @tick == old @tick + 1

  @tick += 1
  for index in 0..@joints.size {
    invariant if (old self).is_fair() { @is_fair_mid_tick(index) }

    if @joints[index].is_merge() {
      @slide_to_merge(index)
      @work_merge(index)
    } else {
      @slide(index)
      @work_joint(index)
      @lift_tray(index)
    }
  }

  for ribbon in 0..@spools.size { @thread(ribbon) }
}

fn Mill.slide(edit self, index: Size) {
  proved require index < @joints.size and not @joints[index].is_merge()

  // A front piece is never held up without a reason.
  claim if @network.stretches[index].pieces.first() is some(held) and held.is_held_up {
    is_blocked(old self, self, index)
  }

  claim if (old self).is_fair_mid_tick(index) { @is_fair_mid_tick(index + 1) }

  front = @network.stretches[index].pieces.first() else return
  leg = @joints[index].leg

  // A piece can go right into a press.
  front_stop = if @joints[index].press is none { @stop_for(index, front.run) } else { leg.length }
  @network.slide(index, leg.gauge.speed, front_stop, leg.length)
  proof sliding_is_orderly(old @network.stretches, @network.stretches, @joints, index)
  proof same_joints(old @network, @network, @joints, @joints)
}

// How far a front piece can go before it touches one that has just left.
fn Mill.stop_for(self, index: Size, run: Run) -> Int {
  claim result <= @joints[index].leg.length and every next in @joints[index].onward {
    if @network.stretches[next].pieces.last() is some(last) {
      2 * (@joints[index].leg.length - result + last.at) >= run.length() + last.run.length()
    }
  }

  claim result == @joints[index].leg.length or any next in @joints[index].onward {
    @network.stretches[next].pieces.last() is some(last)
      and 2 * (@joints[index].leg.length - result + last.at) == run.length() + last.run.length()
  }

  joint = @joints[index]
  var stop = joint.leg.length
  for next in joint.onward {
    last = @network.stretches[next].pieces.last() else continue
    stop = min(stop, joint.leg.length + last.at - stretch.spacing(run, last.run))
  }

  stop
}

fn Mill.work_joint(edit self, index: Size) {
  proved require index < @joints.size and not @joints[index].is_merge()
  claim if (old self).is_fair_mid_tick(index + 1) { @is_fair_mid_tick(index + 1) }

  run = @joints[index].work(edit @network, index, @tick)
  proof handing_over_is_orderly(old @network, @network, old @joints, index, run)
  proof handing_over_is_fair(
    old @network,
    @network,
    old @joints,
    @approaches,
    @approaches,
    @overtaking,
    index,
    run,
  )
  proof same_joints(old @network, @network, old @joints, @joints)
}

fn Mill.lift_tray(edit self, index: Size) {
  // A tray goes as soon as there's nothing left for it to cover.
  claim @joints[index].has_tray
    == (old @joints[index].has_tray and not is_clear(@network.stretches, @joints[index], index))

  if not @joints[index].has_tray or @needs_cover(index) { return }
  @joints[index].has_tray = false
}

// Works for one tick, and returns what went through.
fn Joint.work(edit self, edit network: Network, index: Size, tick: Size) -> Run? {
  run = if edit @press is some(press) {
    press.work(edit network, index)
  } else if @is_loom() {
    @weave(edit network, index)
  } else {
    let_through(edit network, index)
  }

  if run is some(passed) { @passed = Passing { run: passed, tick } }
  run
}

fn let_through(edit network: Network, index: Size) -> Run? {
  require index < network.stretches.size
  claim has_passed_on(old network, network, index, result)
  claim if old network.stretches[index].hopper is none {
    (was, now) = ((old network).stretches[index], network.stretches[index])
    now.hopper is none
      and if result is none {
        now.pieces == was.pieces
      } else {
        result == was.arrival() and now.has_lost_front(was)
      }
  }

  // Whatever has arrived goes on just as it is, as soon as there's room.
  claim if old network.stretches[index].hopper is none
      and (old network).stretches[index].arrival() is some(arrived)
      and (old network).next_stretch(index, arrived.ribbon) is not none {
    result == (old network).outcome(index, arrived, :whole_run)
  }

  // A press that was taken out may have left a run behind.
  if network.stretches[index].hopper is not none { return network.release(index, :one_bead) }

  run = try network.stretches[index].arrival()
  next = try network.next_stretch(index, run.ribbon)
  if not network.stretches[next].has_room_for(run) { return none }
  _ = network.gather(index)
  network.release(index, :whole_run)
}

fn Joint.weave(edit self, edit network: Network, index: Size) -> Run? {
  require index < network.stretches.size
  claim has_passed_on(old network, network, index, result)

  // A loom takes the next bead as soon as it's free, and is never busy for more than 26 ticks.
  spec door = (old network).stretches[index]
  spec next = if door.hopper is none { door.arrival() } else { door.hopper }
  claim if old @busy <= 1 and next is some(run) {
    result == (old network).outcome(index, run, :one_bead) and @busy <= 26
  } else {
    result is none and @busy == max(old @busy - 1, 0)
  }

  if @busy > 0 { @busy -= 1 }
  if @busy > 0 { return none }

  if network.stretches[index].hopper is none { _ = network.gather(index) }
  held = try network.stretches[index].hopper
  @busy = if held.count > 1 { picking_ticks } else { weaving_ticks }
  network.release(index, :one_bead)
}

// Beads are threaded by hand, so now and then there's a pause, and a press can't tell it from the
// end of a run.
fn Mill.thread(edit self, ribbon: RibbonId) {
  // A spool sends nothing but the next bead of its pattern, and only while it's running.
  spec sent = (old @network).ribbons[ribbon].sent
  spec pattern = (old @spools)[ribbon].pattern
  claim @network.ribbons[ribbon].sent == sent
    or (@spools[ribbon].is_running
      and @network.ribbons[ribbon].sent == sent + [pattern[sent.size % pattern.size]])

  // It sends one as soon as it's threaded and there's room, and the next takes 11 to 51 ticks.
  spec was = (old @spools)[ribbon]
  spec is_due = was.is_running and was.busy <= 1 and (old @network).has_room_at_spool(ribbon)
  claim (@network.ribbons[ribbon].sent.size > sent.size) == is_due
  claim if is_due {
    11 <= @spools[ribbon].busy <= 51
  } else {
    @spools[ribbon].busy == max(was.busy - 1, 0)
  }

  edit spool = @spools[ribbon]
  if spool.busy > 0 { spool.busy -= 1 }
  if spool.busy > 0 or not spool.is_running { return }

  color = patterns.color_of(spool.pattern, @network.ribbons[ribbon].sent.size)
  if not @network.send(ribbon, color) { return }
  proof sending_is_orderly(
    old @network.stretches,
    @network.stretches,
    old @joints,
    (old @network).first_stretch(ribbon) else 0,
    Run { ribbon, color },
  )
  spool.busy = threading_ticks + (if @rng.below(16) == 0 { @rng.between(10, 40) } else { 0 })
}
