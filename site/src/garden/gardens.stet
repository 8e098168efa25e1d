// What a garden is made of. It has spools on the left, looms on the right, and water between.
import shading { Vec2 }
import ../rules/beads { RibbonId }
import ../rules/mill { Setting }
import ../rules/patterns { Motif }
import ../rules/press { Kind }
import ./path { Path }
import ./river { River }

// Track from one spool, merge or fork to the next. A raised line passes over those that it crosses.
pub data Line { carries: List<RibbonId>, path: Path, is_raised: Bool }

// A press in the socket that's nearest to a place.
pub data Placement { kind: Kind, near: Vec2 }

// A setting for the merge that's nearest to a place.
pub data Steering { setting: Setting, near: Vec2 }

// A rosette is for a minute in which every loom weaves `goal` beads, with no more than `presses`
// out. `answer` and `steering` are one way to earn it, with the other merges taking turns.
pub data Rosette { goal: Int, presses: Size, answer: List<Placement>, steering: List<Steering> }

// `motifs` has one for each ribbon, and a line has to come after all those that lead into it.
// `presses` is how many the player has, of which `opening` are already in place. Each of the
// `goals` is a number of beads to weave in a minute, and `answer` is one way to meet them all.
// Any merge that isn't in `steering` opens taking turns.
pub data Garden {
  size: Vec2,
  rivers: List<River>,
  motifs: List<Motif>,
  lines: List<Line>,
  presses: Size,
  goals: [Int; 3],
  opening: List<Placement> = [],
  steering: List<Steering> = [],
  answer: List<Placement>,
  rosette: Rosette,
}
