// A helper for the tests, which measures the gaps across joints. It finds the joints from the
// ribbons' routes, and not from the mill's own lists of them.
import ./network { Network }

// The piece on a stretch that's nearest to a joint, and how far its middle is from that joint.
pub data Neighbor { stretch: Size, distance: Int, length: Int }

// The stretches that end at one place, and those that begin there.
pub data Meeting { ending: List<Size>, beginning: List<Size> }

pub fn meetings(network: Network) -> List<Meeting> {
  var found = List<Meeting>()
  for index, stretch in network.stretches {
    beginning = Set.of(stretch.carries.filter_map(id => network.next_stretch(index, id))).keys()
    if found.find_where(other => other.beginning.any(next => beginning.has(next))) is some(k) {
      found[k].ending.push(index)
    } else {
      found.push(Meeting { ending: [index], beginning })
    }
  }

  found
}

pub fn Meeting.neighbors(self, network: Network) -> List<Neighbor> {
  var near = List<Neighbor>()
  for stretch in @ending {
    front = network.stretches[stretch].pieces.first() else continue
    distance = network.stretches[stretch].length - front.at
    near.push(Neighbor { stretch, distance, length: front.run.length() })
  }

  for stretch in @beginning {
    last = network.stretches[stretch].pieces.last() else continue
    near.push(Neighbor { stretch, distance: last.at, length: last.run.length() })
  }

  near
}

// Two pieces that overlap here, measured along the track from one to the other.
pub fn Meeting.overlap(self, network: Network) -> (Neighbor, Neighbor)? {
  near = @neighbors(network)
  for k, one in near {
    for other in near[..k] {
      if 2 * (one.distance + other.distance) < one.length + other.length { return (one, other) }
    }
  }

  none
}
