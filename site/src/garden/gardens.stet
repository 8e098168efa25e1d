// What a garden is made of. It has spools on the left, looms on the right, and water between.
import json { Json }
import shading { Vec2 }
import ../rules/beads { RibbonId }
import ../rules/mill { Setting }
import ../rules/patterns { Motif }
import ../rules/press { Kind }
import ./path { Path }
import ./river { River }

// Track from one spool, merge or fork to the next. A raised line passes over those that it crosses.
pub data Line { carries: List<RibbonId>, path: Path, is_raised: Bool }

// A press in the socket that's nearest to a place, and a setting for the nearest merge. The browser
// keeps both, and they go by place since a later release may number sockets and merges differently.
pub data Placement { kind: Kind, x: F32, y: F32 }
pub Placement is Json

pub data Steering { setting: Setting, x: F32, y: F32 }
pub Steering is Json

// All that a player sets up in a garden. Any merge that isn't in `steering` takes turns.
pub data Setup { placements: List<Placement> = [], steering: List<Steering> = [] }

pub type Prize = stars | rosette

// A rosette is for a minute in which every loom weaves `goal` beads, with no more than `presses`
// out. `answer` is one way to earn it.
pub data Rosette { goal: Int, presses: Size, answer: Setup }

// `motifs` has one for each ribbon, and a line has to come after all those that lead into it.
// `presses` is how many the player has, counting those that are out in `opening`. Each of the
// `goals` is a number of beads to weave in a minute, for a star, and `answer` meets them all.
pub data Garden {
  size: Vec2,
  rivers: List<River>,
  motifs: List<Motif>,
  lines: List<Line>,
  presses: Size,
  goals: [Int; 3],
  opening: Setup = Setup {},
  answer: Setup,
  rosette: Rosette,
}

pub fn Garden.answer_for(self, prize: Prize) -> read Setup {
  match prize {
    :stars => @answer
    :rosette => @rosette.answer
  }
}
