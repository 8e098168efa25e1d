// The patterns that a ribbon can have. A loom lays a ribbon down in columns, from top to bottom, so
// it's a picture's upright lines that make its runs.
import ./beads { Color, Run }

pub const cloth_width = 11

// The beads of one repeat.
pub type Pattern = List<Color> where it.size > 0

pub table Motif   | title: Str {
  seven_and_three | "Seven blue, three red"
  awning          | "Awning"
  hearts          | "Hearts"
  diamonds        | "Diamonds"
  goldfish        | "Goldfish"
  blossom         | "Blossom"
  peaks           | "Peaks"
  waves           | "Waves"
  checks          | "Checks"
}

pub fn Motif.pattern(self) -> Pattern {
  match self {
    :seven_and_three => stripes([(:blue, 7), (:red, 3)])
    :awning => stripes([(:green, 22), (:white, 11), (:pink, 22), (:white, 11)])
    :hearts => picture(hearts)
    :diamonds => picture(diamonds)
    :goldfish => picture(goldfish)
    :blossom => picture(blossom)
    :peaks => picture(peaks)
    :waves => picture(waves)
    :checks => stripes([(:violet, 1), (:white, 1)])
  }
}

// The color of a ribbon's bead, counting from the first that was sent.
pub fn color_of(pattern: Pattern, bead: Size) -> Color { pattern[bead % pattern.size] }

// The same ribbon, repeated until it fills ten or more whole columns of cloth.
pub fn as_cloth(pattern: Pattern) -> Pattern {
  var size = pattern.size
  while size % cloth_width != 0 or size < 10 * cloth_width { size += pattern.size }
  List.filled_by(size, bead => color_of(pattern, bead))
}

// The track that a ribbon takes once every run is folded, as a percentage of what it takes loose.
pub fn folded_percent(pattern: Pattern) -> Int {
  // A run can go on from the end of one repeat into the next, so start where the color changes.
  start = pattern.find_where(color => color != pattern.last())
    else return Run { ribbon: 0, color: pattern[0], count: beads.max_count }.length()
      / beads.max_count

  var runs = List<Run>()
  for k in start..start + pattern.size {
    bead = Run { ribbon: 0, color: color_of(pattern, k) }
    if runs.last() is some(last) and last.can_join(bead) {
      runs[runs.size - 1].count += 1
    } else {
      runs.push(bead)
    }
  }

  runs.sum(run => min(run.length(), run.count * beads.bead_length)) / pattern.size
}

fn stripes(runs: [(Color, Size)]) -> Pattern {
  runs.flat_map(((color, count)) => List.filled(count, color))
}

fn picture(drawing: Str) -> Pattern {
  rows = drawing.lines()
  List.filled_by(rows[0].size * cloth_width, k => lettered(rows[k % cloth_width][k / cloth_width]))
}

fn lettered(letter: u8) -> Color {
  match letter {
    'b' => :blue
    'R' => :red
    'O' => :gold
    'g' => :green
    '.' => :white
    'v' => :violet
    'P' => :pink
    else => panic("a picture has a letter that isn't a color")
  }
}

const hearts = """
  .............
  ...RR...RR...
  ..RRRR.RRRR..
  .RRRRRRRRRRR.
  .RRRRRRRRRRR.
  .RRRRRRRRRRR.
  ..RRRRRRRRR..
  ...RRRRRRR...
  ....RRRRR....
  ......R......
  .............
  """

const diamonds = """
  vvvvvvvvvv
  vvvvvOvvvv
  vvvvOOOvvv
  vvvOOOOOvv
  vvOOOOOOOv
  vOOOOOOOOO
  vvOOOOOOOv
  vvvOOOOOvv
  vvvvOOOvvv
  vvvvvOvvvv
  vvvvvvvvvv
  """

const goldfish = """
  bbbbbbbbbbbbbbb
  bbbbbbbbbbbbbbb
  bbbbbbbOOOObbbb
  bObbbbOOOOOObbb
  bOObbOOOOOObObb
  bOOOOOOOOOOOOOb
  bOObbOOOOOOOObb
  bObbbbOOOOOObbb
  bbbbbbbOOOObbbb
  bbbbbbbbbbbbbbb
  bbbbbbbbbbbbbbb
  """

const blossom = """
  ggggggggggg
  ggggPPPgggg
  ggggPPPgggg
  ggggPPPgggg
  gPPPOOOPPPg
  gPPPOOOPPPg
  gPPPOOOPPPg
  ggggPPPgggg
  ggggPPPgggg
  ggggPPPgggg
  ggggggggggg
  """

const peaks = """
  PPPPPPPPPPPPPPPP
  PPPPPPPPPPPPPPPP
  PPPP.PPPPPPPPPPP
  PPP...PPPPPPPPPP
  PP.....PPPPPPPPP
  Pvv...vvPPPPvPPP
  vvvvvvvvvPPvvvPP
  vvvvvvvvvvvvvvvP
  vvvvvvvvvvvvvvvv
  vvvvvvvvvvvvvvvv
  vvvvvvvvvvvvvvvv
  """

const waves = """
  ..........
  ....ggg...
  ...ggggg..
  ..ggggggg.
  ggggbbbggg
  gggbbbbbgg
  ggbbbbbbbg
  bbbbbbbbbb
  bbbbbbbbbb
  bbbbbbbbbb
  bbbbbbbbbb
  """
