// The traffic on a network, and the order in which its spools, joints and merges work in a tick. It
// only chooses among the network's moves, so nothing here can lose a bead or put one out of order.
import random
import ./beads { Count, RibbonId, Run }
import ./joint { Joint, Leg }
import ./network { Network, Plan, keeps_history }
import ./patterns { Pattern }
import ./press { Kind, Press }
import ./stretch { Stretch }

part layout
part merge
part spool
part tray
part proofs/joints
part proofs/turns

// `settings` and `approaches` have a place for every stretch. A merge's setting is that of the
// stretch that leaves it, and its approaches are those of the stretches that end there.
// `overtaking` is only for the proofs, and takes no memory.
pub type Mill {
  pub readonly network: Network,
  pub readonly joints: List<Joint>,
  pub readonly settings: List<Setting>,
  pub readonly approaches: List<Approach>,
  pub readonly spools: List<Spool>,
  pub readonly tick: Size = 0,
  rng: random.Rng,
  overtaking: ProofOnly<Overtaking>,
}
  claim is_wired(@network, @joints)
  claim @settings.size == @approaches.size == @joints.size and @overtaking.has_size(@joints.size)
  // Pieces only overlap inside a machine, and cross a merge one at a time.
  claim is_orderly(@network.stretches, @joints)
  // One track has its turn at a time, and only while it has a piece at the line or over it.
  claim are_turns_kept(@network.stretches, @joints, @approaches)
  // Only the traffic at a merge changes a turn or a share. Steering the merge doesn't.
  claim every method except [slide_to_merge, work_merge, step] { @approaches == old @approaches }
  // Only a slide takes a piece over the line, and no whole tick lets a track have a second turn
  // while a piece waits.
  claim every method except [slide_to_merge, step] { @overtaking == old @overtaking }
  claim every method except [slide_to_merge] {
    if (old self).is_fair() { @is_fair() }
  }
  // A machine is only ever in a socket.
  claim every joint in @joints { joint.leg.has_socket or not joint.has_machine() }
  // Beads are only held inside a machine or a loom, which has a window to show them.
  claim every index, joint in @joints {
    joint.has_machine() or joint.is_loom() or @network.stretches[index].hopper is none
  }
  // Its network is never swapped for another, which would lose every bead.
  claim every method { keeps_history(old @network, @network) }
  // Only the player moves a press, steers a merge, changes a pattern or stops a spool.
  claim every method except [set_press] { @presses() == (old self).presses() }
  claim every method except [steer] { @settings == old @settings }
  claim every method except [set_pattern] { @patterns() == (old self).patterns() }
  claim every method except [set_running] { @switches() == (old self).switches() }
  // Only a step takes time, and it takes one tick.
  claim every method except [step] { @tick == old @tick }

pub spec fn Mill.patterns(self) -> List<Pattern> { @spools.map(spool => spool.pattern) }

pub spec fn Mill.switches(self) -> List<Bool> { @spools.map(spool => spool.is_running) }

// The kind of press, if any, at each joint.
pub spec fn Mill.presses(self) -> List<Kind?> { @joints.map(joint => joint.press?.kind) }

// No two pieces overlap as they come to a merge by different stretches.
pub proof fn merging_pieces_are_apart(mill: Mill, index: Size, rival: Size) {
  require index < mill.joints.size and mill.joints[index].rivals.has(rival)

  spec one = mill.network.stretches[index]
  spec other = mill.network.stretches[rival]
  claim every a in one.pieces {
    every b in other.pieces {
      2 * (one.length - a.at + other.length - b.at) >= a.run.length() + b.run.length()
    }
  }
}

// The stretches nearest the looms move first, which makes room for those behind them.
pub fn Mill.step(edit self) {
  claim @tick == old @tick + 1

  @tick += 1
  for index in 0..@joints.size {
    invariant if (old self).is_fair() { @is_fair_mid_tick(index) }

    if @joints[index].is_merge() {
      @slide_to_merge(index)
      @work_merge(index)
    } else {
      @slide(index)
      @work_joint(index)
      @lift_tray(index)
    }
  }

  for ribbon in 0..@spools.size { @thread(ribbon) }
}

fn Mill.slide(edit self, index: Size) {
  proved require index < @joints.size and not @joints[index].is_merge()

  // A front piece is never held up without a reason.
  claim if @network.stretches[index].pieces.first() is some(held) and held.is_held_up {
    is_blocked(old self, self, index)
  }

  claim if (old self).is_fair_mid_tick(index) { @is_fair_mid_tick(index + 1) }

  front = @network.stretches[index].pieces.first() else return
  joint = @joints[index]
  end = joint.leg.length

  // A piece can go right into a press.
  front_stop = if joint.press is none { joint.stop_for(@network.stretches, front.run) } else { end }
  @network.slide(index, joint.leg.gauge.speed, front_stop, end)
  proof sliding_is_orderly(old @network.stretches, @network.stretches, @joints, index)
  proof same_joints(old @network, @network, @joints, @joints)
}

fn Mill.work_joint(edit self, index: Size) {
  proved require index < @joints.size and not @joints[index].is_merge()
  claim if (old self).is_fair_mid_tick(index + 1) { @is_fair_mid_tick(index + 1) }

  run = @joints[index].work(edit @network, index, @tick)
  proof handing_over_is_orderly(old @network, @network, old @joints, index, run)
  proof handing_over_is_fair(
    old @network,
    @network,
    old @joints,
    @approaches,
    @approaches,
    @overtaking,
    index,
    run,
  )
  proof same_joints(old @network, @network, old @joints, @joints)
}
