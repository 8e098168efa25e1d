// The gardens that can be played, from the easiest to the hardest.
import shading { vec2 }
import ../rules/beads { RibbonId }
import ./gardens { Garden, Line, Placement, Rosette, Setup, Steering }
import ./path { Path }
import ./river { River }

pub table Level | title: Str       | brief: Str {
  two_bridges   | "Two Bridges"    | "The top bridge flows and the bottom one is jammed. Fold its ribbons before they merge, and unfold them beyond the river."
  confluence    | "The Confluence" | "Four ribbons share one bridge, and there aren't presses for them all. Which have runs worth folding?"
  island        | "The Island"     | "Two rivers, with a change of partners between them. A token can stay folded all the way."
  delta         | "The Delta"      | "Five ribbons and five bridges. Find the places where one press does the work of two."
}

pub fn Level.garden(self) -> Garden {
  match self {
    :two_bridges => two_bridges()
    :confluence => confluence()
    :island => island()
    :delta => delta()
  }
}

fn line(carries: List<RibbonId>, corners: [(F32, F32)], is_raised: Bool = false) -> Line {
  Line { carries, path: Path.through(corners.map(((x, y)) => vec2(x, y))), is_raised }
}

fn fold(x: F32, y: F32) -> Placement { Placement { kind: :fold, x, y } }

fn unfold(x: F32, y: F32) -> Placement { Placement { kind: :unfold, x, y } }

fn keep_runs(x: F32, y: F32) -> Steering { Steering { setting: :keep_runs, x, y } }

// A track is named by its topmost ribbon.
fn favor(ribbon: RibbonId, x: F32, y: F32) -> Steering {
  Steering { setting: :favor(ribbon), x, y }
}

fn two_bridges() -> Garden {
  Garden {
    size: vec2(92, 46),
    rivers: [River { x: 42, half_width: 5.2, phase: 1.5 }],
    motifs: [:seven_and_three, :hearts, :diamonds, :goldfish],
    lines: [
      line([0], [(7, 6), (21, 6), (27, 12)]),
      line([1], [(7, 17), (13, 17), (27, 34)]),
      line([2], [(7, 29), (13, 29), (27, 12)], is_raised: true),
      line([3], [(7, 40), (21, 40), (27, 34)]),
      line([0, 2], [(27, 12), (57, 12)]),
      line([1, 3], [(27, 34), (57, 34)]),
      line([0], [(57, 12), (63, 6), (72, 6)]),
      line([2], [(57, 12), (62, 17), (72, 17)]),
      line([1], [(57, 34), (62, 29), (72, 29)]),
      line([3], [(57, 34), (63, 40), (72, 40)]),
    ],
    presses: 6,
    goals: [900, 1000, 1120],
    opening: Setup { placements: [fold(16, 6), fold(11, 29), unfold(52, 12)] },
    answer: Setup {
      placements: [
        fold(16, 6), fold(11, 29), unfold(52, 12), fold(13, 17), fold(14, 40), unfold(52, 34),
      ],
    },
    rosette: Rosette {
      goal: 165,
      presses: 4,
      answer: Setup {
        placements: [fold(13, 18), fold(22, 18), unfold(64, 17), unfold(64, 29)],
        steering: [keep_runs(27, 12), keep_runs(27, 34)],
      },
    },
  }
}

fn confluence() -> Garden {
  Garden {
    size: vec2(108, 50),
    rivers: [River { x: 54, half_width: 5.5, phase: 4 }],
    motifs: [:hearts, :checks, :peaks, :awning],
    lines: [
      line([0], [(7, 6), (20, 6), (26, 12)]),
      line([1], [(7, 18), (20, 18), (26, 12)]),
      line([0, 1], [(26, 12), (33, 5), (43, 5), (43, 17), (34, 21), (30, 30)]),
      line([2], [(7, 30), (30, 30)]),
      line([0, 1, 2], [(30, 30), (38, 37)]),
      line([3], [(7, 44), (31, 44), (38, 37)]),
      line([0, 1, 2, 3], [(38, 37), (69, 37)]),
      line([3], [(69, 37), (76, 44), (88, 44)]),
      line([0, 1, 2], [(69, 37), (75, 31)]),
      line([2], [(75, 31), (88, 31)]),
      line([0, 1], [(75, 31), (75, 25), (65, 22), (65, 12), (74, 12)]),
      line([0], [(74, 12), (80, 6), (88, 6)]),
      line([1], [(74, 12), (80, 18), (88, 18)]),
    ],
    presses: 5,
    goals: [400, 560, 690],
    answer: Setup {
      placements: [fold(21, 7), fold(22, 30), fold(32, 43), unfold(81, 44), unfold(81, 31)],
    },
    rosette: Rosette {
      goal: 65,
      presses: 4,
      answer: Setup {
        placements: [fold(21, 7), fold(14, 30), fold(32, 43), unfold(81, 44)],
        steering: [favor(1, 26, 12), favor(0, 30, 30), favor(0, 38, 37)],
      },
    },
  }
}

fn island() -> Garden {
  Garden {
    size: vec2(120, 52),
    rivers: [
      River { x: 33, half_width: 3.8, phase: 1.2 },
      River { x: 74, half_width: 4, phase: 1.4 },
    ],
    motifs: [:goldfish, :waves, :awning, :blossom],
    lines: [
      line([0], [(7, 7), (16, 7), (22, 13)]),
      line([1], [(7, 19), (16, 19), (22, 13)]),
      line([2], [(7, 33), (16, 33), (22, 39)]),
      line([3], [(7, 45), (16, 45), (22, 39)]),
      line([0, 1], [(22, 13), (44, 13)]),
      line([2, 3], [(22, 39), (44, 39)]),
      line([0], [(44, 13), (50, 5), (57, 5), (63, 13)]),
      line([1], [(44, 13), (63, 39)], is_raised: true),
      line([2], [(44, 39), (63, 13)]),
      line([3], [(44, 39), (50, 47), (57, 47), (63, 39)]),
      line([0, 2], [(63, 13), (88, 13)]),
      line([1, 3], [(63, 39), (88, 39)]),
      line([0], [(88, 13), (94, 7), (100, 7)]),
      line([2], [(88, 13), (94, 19), (100, 19)]),
      line([1], [(88, 39), (94, 33), (100, 33)]),
      line([3], [(88, 39), (94, 45), (100, 45)]),
    ],
    presses: 6,
    goals: [700, 900, 1000],
    answer: Setup {
      placements: [
        fold(15, 8), fold(15, 18), fold(15, 34), fold(49, 45), unfold(84, 13), unfold(84, 39),
      ],
    },
    rosette: Rosette {
      goal: 140,
      presses: 3,
      answer: Setup {
        placements: [fold(15, 18), fold(15, 34), unfold(84, 13)],
        steering: [favor(0, 22, 13)],
      },
    },
  }
}

fn delta() -> Garden {
  Garden {
    size: vec2(126, 58),
    rivers: [
      River { x: 38, half_width: 4, phase: 1 },
      River { x: 79, half_width: 4.4, phase: 3.4 },
    ],
    motifs: [:seven_and_three, :awning, :hearts, :peaks, :diamonds],
    lines: [
      line([0], [(7, 6), (20, 6), (26, 12)]),
      line([1], [(7, 17), (13, 17), (27, 41)]),
      line([2], [(7, 29), (13, 29), (26, 12)], is_raised: true),
      line([3], [(7, 41), (27, 41)]),
      line([4], [(7, 52), (20, 52), (27, 41)]),
      line([0, 2], [(26, 12), (49, 12)]),
      line([1, 3, 4], [(27, 41), (49, 41)]),
      line([0], [(49, 12), (55, 6), (106, 6)]),
      line([2], [(49, 12), (68, 46)]),
      line([1, 3], [(49, 41), (65, 23), (93, 23)], is_raised: true),
      line([4], [(49, 41), (55, 53), (62, 53), (68, 46)]),
      line([2, 4], [(68, 46), (93, 46)]),
      line([1], [(93, 23), (99, 17), (106, 17)]),
      line([3], [(93, 23), (99, 29), (106, 29)]),
      line([2], [(93, 46), (98, 41), (106, 41)]),
      line([4], [(93, 46), (99, 52), (106, 52)]),
    ],
    presses: 7,
    goals: [850, 1100, 1250],
    answer: Setup {
      placements: [
        fold(22, 32), fold(22, 18), fold(17, 41), fold(15, 52), fold(30, 12), unfold(89, 23),
        unfold(88, 46),
      ],
    },
    rosette: Rosette {
      goal: 165,
      presses: 6,
      answer: Setup {
        placements: [
          fold(22, 32), fold(13, 28), fold(17, 41), fold(15, 52), unfold(89, 23), unfold(88, 46),
        ],
        steering: [keep_runs(26, 12)],
      },
    },
  }
}
