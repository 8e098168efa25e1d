// The gardens that can be played. Each has spools on the left, looms on the right, and water
// between.
import shading { Vec2, vec2 }
import ../rules/beads { RibbonId }
import ../rules/patterns { Motif }
import ../rules/press { Kind }
import ./path { Path }
import ./river { River }

// Track from one spool, merge or fork to the next. A raised line passes over those that it crosses.
pub data Line { carries: List<RibbonId>, path: Path, is_raised: Bool }

// A press in the socket that's nearest to a place.
pub data Placement { kind: Kind, near: Vec2 }

// `motifs` has one for each ribbon, and a line has to come after all those that lead into it.
// `presses` is how many the player has, of which `opening` are already in place. Each of the
// `goals` is a number of beads to weave in a minute, and `answer` is one way to meet them all.
pub data Garden {
  size: Vec2,
  rivers: List<River>,
  motifs: List<Motif>,
  lines: List<Line>,
  presses: Int,
  goals: [Int; 3],
  opening: List<Placement>,
  answer: List<Placement>,
}

fn line(carries: List<RibbonId>, corners: [(F32, F32)], is_raised: Bool = false) -> Line {
  Line { carries, path: Path.through(corners.map(((x, y)) => vec2(x, y))), is_raised }
}

fn fold(x: F32, y: F32) -> Placement { Placement { kind: :fold, near: vec2(x, y) } }

fn unfold(x: F32, y: F32) -> Placement { Placement { kind: :unfold, near: vec2(x, y) } }

pub fn two_bridges() -> Garden {
  Garden {
    size: vec2(92, 46),
    rivers: [River { x: 42, half_width: 5.2, phase: 1.5 }],
    motifs: [:seven_and_three, :hearts, :diamonds, :goldfish],
    lines: [
      line([0], [(7, 6), (21, 6), (27, 12)]),
      line([1], [(7, 17), (13, 17), (27, 34)]),
      line([2], [(7, 29), (13, 29), (27, 12)], is_raised: true),
      line([3], [(7, 40), (21, 40), (27, 34)]),
      line([0, 2], [(27, 12), (57, 12)]),
      line([1, 3], [(27, 34), (57, 34)]),
      line([0], [(57, 12), (63, 6), (72, 6)]),
      line([2], [(57, 12), (62, 17), (72, 17)]),
      line([1], [(57, 34), (62, 29), (72, 29)]),
      line([3], [(57, 34), (63, 40), (72, 40)]),
    ],
    presses: 6,
    goals: [900, 1000, 1120],
    opening: [fold(16, 6), fold(11, 29), unfold(52, 12)],
    answer: [fold(16, 6), fold(11, 29), unfold(52, 12), fold(13, 17), fold(14, 40), unfold(52, 34)],
  }
}
