// The settings of a merge, which say how long a track's turn may go on.
import ./beads { RibbonId, Run }

const longest_run = 12
const favored_turn = 3

// `favor` names a track by a ribbon that it carries.
pub type Setting = take_turns | keep_runs | favor(RibbonId)

// Whether the piece that's waiting may follow the last one over, as part of the same turn.
// `crossed` counts that turn's pieces so far, on a track that carries these ribbons.
pub fn Setting.lets_follow(self, track: [RibbonId], crossed: Int, last: Run, next: Run) -> Bool {
  match self {
    :take_turns => false
    :keep_runs => crossed < longest_run and next.ribbon == last.ribbon and next.color == last.color
    :favor(ribbon) => crossed < favored_turn and track.has(ribbon)
  }
}
