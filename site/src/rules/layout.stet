// Builds a mill, by working out from a garden's stretches which of them meet.
part of mill

// This leaves room for the longest token to wait, with its middle at the near end.
const shortest_stretch = merge_clearance + 140

// `legs` runs from the looms back to the spools, and there's a pattern for each ribbon. This panics
// if the layout could make pieces overlap.
pub fn Mill.new(legs: [Leg], patterns: [Pattern]) -> Mill {
  claim result.presses().all(kind => kind is none)
  claim result.settings.all(setting => setting == :take_turns) and result.is_fair()

  network = Network(legs.map(leg => Plan { length: leg.length, carries: leg.carries }))
  onward =
    List.filled_by(legs.size, k => legs[k].carries.filter_map(id => network.next_stretch(k, id)))
  joints = List.filled_by(legs.size, k => {
    rivals = List
      .filled_by(legs.size, other => Size(other))
      .filter(other => other != k and onward[other].any(next => onward[k].has(next)))
    Joint { leg: legs[k], onward: onward[k], rivals }
  })

  if not has_room_at_joints(network, joints) { panic("a layout leaves no room for pieces to pass") }

  // These are the parts of `is_wired`, one at a time.
  prove every k, joint in joints { joint.leg == legs[k] and joint.onward == onward[k] }
  prove every k, joint in joints {
    every next in joint.onward { next < k }
  }

  prove every k, joint in joints {
    every rival in joint.rivals {
      rival < legs.size and rival != k and any next in onward[k] { onward[rival].has(next) }
    }
  }

  prove every k, joint in joints {
    every other in 0..legs.size {
      every next in onward[k] {
        if other != k and onward[other].has(next) { joint.rivals.has(other) }
      }
    }
  }

  prove every k in 0..legs.size {
    every id in legs[k].carries {
      if network.next_stretch(k, id) is some(next) { onward[k].has(next) }
    }
  }

  prove are_linked(network.stretches, joints)
  Mill {
    network,
    joints,
    settings: List.filled(legs.size, Setting.take_turns),
    approaches: List.filled(legs.size, Approach {}),
    spools: patterns.map(pattern => Spool { pattern }),
    rng: random.new(73),
    overtaking: proof_only(
      Overtaking { counts: range_list(0, legs.size).map(_ => range_list(0, legs.size).map(_ => 0)) }
    ),
  }
}

// No stretch is too short, no socket is at a merge, and no spool feeds a stretch that another
// stretch does. In any of those places, one piece could be put down on another.
fn has_room_at_joints(network: Network, joints: [Joint]) -> Bool {
  joints.all(
    joint => joint.leg.length >= shortest_stretch
      and not (joint.leg.has_socket and joint.is_merge())
  )
    and every id in 0..beads.max_ribbons {
      joints.all(joint => joint.onward.all(next => network.first_stretch(id) != next))
    }
}
