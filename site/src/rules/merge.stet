// The settings of a merge, which say how long a track's turn may go on.
import ./beads { Count, RibbonId, Run }

const longest_run = 12
const favored_turn = 3

// No track is shut out, so at most this many pieces get past one that waits, whatever their share.
const most_overtakers = 12

// `favor` names a track by a ribbon that it carries.
pub type Setting = take_turns | keep_runs | favor(RibbonId) | even_shares

// The turn that a track is having, or will have next. It's counted under every setting, since that
// can change at any time. `share` is the largest piece that has crossed from another track since
// this one's last turn. `pieces` and `beads` are what has finished crossing, and `overtakers` the
// pieces that have gone over the line while another track's was waiting there.
pub data Turn { share: Count = 1, pieces: Size = 0, beads: Size = 0, overtakers: Size = 0 }

// Whether the piece that's waiting may follow the last one over, as part of the same turn, on a
// track that carries these ribbons.
pub fn Setting.lets_follow(self, track: [RibbonId], turn: Turn, last: Run, next: Run) -> Bool {
  match self {
    :take_turns => false
    :keep_runs =>
      turn.pieces < longest_run and next.ribbon == last.ribbon and next.color == last.color
    :favor(ribbon) => turn.pieces < favored_turn and track.has(ribbon)
    :even_shares => turn.beads < turn.share and turn.overtakers < most_overtakers
  }
}
