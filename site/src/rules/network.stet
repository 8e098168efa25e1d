// The whole track network, with a record of what has been sent and woven. Other modules can only
// change it by the four moves here, so its rules hold however the traffic is directed.
import ./beads { Color, RibbonId, Run, max_ribbons }
import ./stretch { Stretch }

part proofs/order

pub data Ribbon { sent: List<Color> = [], woven: List<Color> = [] }

// `stretches` runs from the looms back to the spools. A ribbon's route is the stretches that carry
// it, so a piece always moves to one that's earlier in the list.
pub type Network { pub readonly stretches: List<Stretch>, pub readonly ribbons: List<Ribbon> }
  where ribbons.size == max_ribbons
  // Read from the cloth back to the spool, with its tokens unfolded, a ribbon is just what was
  // sent.
  claim every id in 0..max_ribbons {
    @ribbons[id].woven + on_the_way(@stretches, id) == @ribbons[id].sent
  }
  // No bead is ever made or lost.
  claim @ribbons.sum(ribbon => ribbon.sent.size)
    == @ribbons.sum(ribbon => ribbon.woven.size) + @stretches.sum(stretch => stretch.bead_count())
  // The track is never laid again, so no ribbon's route changes.
  claim every method { has_same_track(old self, self) }
  claim every method { keeps_history(old self, self) }

// The record of what was sent is never rewritten, and cloth is never unpicked.
pub spec fn keeps_history(before: Network, after: Network) -> Bool {
  every id in 0..max_ribbons {
    (was, now) = (before.ribbons[id], after.ribbons[id])
    now.sent.size >= was.sent.size
      and now.sent[..was.sent.size] == was.sent
      and now.woven.size >= was.woven.size
  }
}

pub spec fn has_same_track(before: Network, after: Network) -> Bool {
  after.stretches.size == before.stretches.size
    and every k, stretch in after.stretches {
      stretch.length == before.stretches[k].length
        and stretch.carries == before.stretches[k].carries
    }
    and every from in 0..=after.stretches.size {
      every id in 0..max_ribbons {
        after.next_stretch(from, id) == before.next_stretch(from, id)
      }
    }
}

// Whether all that happened is that the end of one stretch may have taken in the piece that had
// arrived, and that this run, if any, went on from there along its route.
pub spec fn has_passed_on(before: Network, after: Network, index: Size, run: Run?) -> Bool {
  (was, now) = (before.stretches[index], after.stretches[index])
  has_same_track(before, after)
    and (now.pieces == was.pieces or now.has_lost_front(was))
    and (if run is some(sent) { was.carries.has(sent.ribbon) })
    and every k, stretch in after.stretches {
      if run is some(sent) and before.next_stretch(index, sent.ribbon) == k {
        stretch.has_gained(before.stretches[k], sent)
      } else {
        k == index or identical(stretch, before.stretches[k])
      }
    }
}

// Whatever happens on the way, a loom's cloth is the start of the ribbon that was sent to it, and
// is all of that ribbon once the tracks are clear.
pub proof fn cloth_is_the_ribbon(network: Network, id: RibbonId) {
  spec ribbon = network.ribbons[id]
  claim ribbon.woven.size <= ribbon.sent.size and ribbon.woven == ribbon.sent[..ribbon.woven.size]
  claim if network.stretches.all(stretch => stretch.pieces.is_empty() and stretch.hopper is none) {
    ribbon.woven == ribbon.sent
  }
}

// The part of a ribbon that's on these stretches, from front to back.
pub spec fn on_the_way(stretches: [Stretch], ribbon: Int) -> List<Color> {
  stretches.flat_map(stretch => stretch.strand(ribbon))
}

// What a stretch is like before anything is on it.
pub data Plan { length: Size, carries: List<RibbonId> }

pub fn Network.new(plans: [Plan]) -> Network {
  Network {
    stretches: plans.map(plan => Stretch(plan.length, plan.carries)),
    ribbons: List.filled(max_ribbons, Ribbon {}),
  }
}

// The stretch that a ribbon takes after this one, or none if it has reached its loom.
pub fn Network.next_stretch(self, from: Size, ribbon: RibbonId) -> Size? {
  require from <= @stretches.size
  claim if result is some(next) { next < from and @stretches[next].carries.has(ribbon) }
  claim every k in (result else -1) + 1..from { not @stretches[k].carries.has(ribbon) }

  @stretches[..from].find_last_where(stretch => stretch.carries.has(ribbon))
}

// The stretch that begins at a ribbon's spool.
pub fn Network.first_stretch(self, ribbon: RibbonId) -> Size? {
  @next_stretch(@stretches.size, ribbon)
}

// Whether a bead from a ribbon's spool would be clear of the last piece on its track.
pub spec fn Network.has_room_at_spool(self, ribbon: RibbonId) -> Bool {
  first = @first_stretch(ribbon) else return false
  last = @stretches[first].pieces.last() else return true
  2 * last.at >= beads.bead_length + last.run.length()
}

// Sends one bead from a ribbon's spool, if there's room for it.
pub fn Network.send(edit self, ribbon: RibbonId, color: Color) -> Bool {
  claim result == (old self).has_room_at_spool(ribbon)
  claim @ribbons[ribbon].sent == old @ribbons[ribbon].sent + (if result { [color] } else { [] })
  claim every id in 0..max_ribbons { id == ribbon or @ribbons[id] == (old @ribbons)[id] }

  first = @first_stretch(ribbon) else return false
  bead = Run { ribbon, color }
  if not @stretches[first].has_room_for(bead) { return false }
  @stretches[first].put(bead)
  prove every id in 0..max_ribbons {
    on_the_way(@stretches, id) == on_the_way(old @stretches, id) + bead.strand(id)
  } by {
    put_behind(old @stretches, @stretches, first, bead, id)
  }

  @ribbons[ribbon].sent.push(color)
  true
}

pub fn Network.slide(edit self, index: Size, speed: u8, front_stop: Int, stop_line: Int) {
  require index < @stretches.size
  claim @ribbons == old @ribbons

  @stretches[index].slide(speed, front_stop, stop_line)
}

// Takes the piece at the end of a stretch into its hopper, if it can join what's there.
pub fn Network.gather(edit self, index: Size) -> Bool {
  require index < @stretches.size
  claim @ribbons == old @ribbons

  @stretches[index].gather()
}

pub type Portion = one_bead | whole_run

// What should leave a hopper that holds this run: a token for three or more, if one is asked for
// and has a track to go on, or else one bead. It's none if that would touch the last piece there.
pub spec fn Network.outcome(self, index: Size, held: Run, portion: Portion) -> Run? {
  bead = Run { ..held, count: 1 }
  next = @next_stretch(index, held.ribbon) else return bead
  piece = if portion == :whole_run and held.count >= 3 { held } else { bead }
  last = @stretches[next].pieces.last() else return piece
  if 2 * last.at >= piece.length() + last.run.length() { piece } else { none }
}

// Passes some of what's in a hopper on to the next stretch, or to the loom, and returns what went.
// That's just one bead if a loom is next, or if a token would waste track.
pub fn Network.release(edit self, index: Size, portion: Portion) -> Run? {
  require index < @stretches.size
  claim every id in 0..max_ribbons { @ribbons[id].sent == (old @ribbons)[id].sent }

  claim has_passed_on(old self, self, index, result)
  claim @stretches[index].pieces == old @stretches[index].pieces

  claim match old @stretches[index].hopper {
    some(waiting) => result == (old self).outcome(index, waiting, portion)
    none => result is none
  }

  held = try @stretches[index].hopper
  bead = Run { ..held, count: 1 }
  next = @next_stretch(index, held.ribbon) else {
    @stretches[index].draw_off(bead)
    prove every id in 0..max_ribbons {
      bead.strand(id) + on_the_way(@stretches, id) == on_the_way(old @stretches, id)
    } by {
      take_from_front(old @stretches, @stretches, index, bead, id)
    }

    @ribbons[held.ribbon].woven.push(held.color)
    return bead
  }

  run = if portion == :whole_run and held.is_compact() { held } else { bead }
  if not @stretches[next].has_room_for(run) { return none }
  @stretches[index].draw_off(run)
  @stretches[next].put(run)
  prove every id in 0..max_ribbons {
    on_the_way(@stretches, id) == on_the_way(old @stretches, id)
  } by {
    hand_on(old @stretches, @stretches, index, next, run, id)
  }

  run
}
