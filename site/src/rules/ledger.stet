// The count of where every bead is, which the page shows.
import ./beads { Run }
import ./network { Network }
import ./stretch { Stretch }

// `folded` is the sum of the counts on the tokens. A run of three or more in a hopper is a token in
// the making, or in the unmaking, and is counted as one. A pair there is two loose beads.
pub data Ledger { sent: Int, loose: Int, folded: Int, woven: Int }

pub fn Ledger.of(network: Network) -> Ledger {
  claim result.loose + result.folded + result.woven == result.sent
  claim result.sent == network.ribbons.sum(ribbon => ribbon.sent.size)
  claim result.woven == network.ribbons.sum(ribbon => ribbon.woven.size)
  claim result.loose == network.stretches.sum(stretch => loose_on(stretch))

  var loose = 0, folded = 0
  for index, stretch in network.stretches {
    invariant loose + folded == network.stretches[..index].sum(stretch => stretch.bead_count())

    if stretch.hopper is some(run) { count_in(run, edit loose, edit folded) }
    for piece in stretch.pieces { count_in(piece.run, edit loose, edit folded) }
  }

  Ledger {
    sent: network.ribbons.sum(ribbon => ribbon.sent.size),
    loose,
    folded,
    woven: network.ribbons.sum(ribbon => ribbon.woven.size),
  }
}

// How many beads on a stretch are loose: those on their own on its track, and one or two in its
// hopper.
spec fn loose_on(stretch: Stretch) -> Int {
  stretch.pieces.count(piece => piece.run.count == 1)
    + (if stretch.hopper is some(held) and held.count <= 2 { held.count } else { 0 })
}

fn count_in(run: Run, edit loose: Int, edit folded: Int) {
  if run.count < 3 { loose += run.count } else { folded += run.count }
}
