// What a press should see beyond it, worked out from the stretches alone.
part of press

// The queue that a press at the end of a stretch should see for a ribbon.
spec fn queue_in_sight(network: Network, index: Size, ribbon: RibbonId) -> Int {
  held_up(network.stretches[..index], ribbon, 30 * beads.bead_length)
}

// How many pieces, of any ribbon, are held up on those of these stretches that this ribbon enters
// before it has gone this distance. It comes to the last one first.
spec fn held_up(ahead: [Stretch], ribbon: RibbonId, distance: Int) -> Int {
  if ahead.is_empty() or distance <= 0 { return 0 }
  (nearest, rest) = (ahead[ahead.size - 1], ahead[..ahead.size - 1])
  if not nearest.carries.has(ribbon) { return held_up(rest, ribbon, distance) }
  nearest.pieces.count(piece => piece.is_held_up) + held_up(rest, ribbon, distance - nearest.length)
}

proof fn skip_other_branches(ahead: [Stretch], size: Size, ribbon: RibbonId, distance: Int) {
  require size <= ahead.size
  require distance <= 0 or every k in size..ahead.size { not ahead[k].carries.has(ribbon) }
  claim held_up(ahead, ribbon, distance) == held_up(ahead[..size], ribbon, distance)

  if size < ahead.size {
    skip_other_branches(ahead[..ahead.size - 1], size, ribbon, distance)
  }
}
