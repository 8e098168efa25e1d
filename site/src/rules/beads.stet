// Beads, runs of them, and how much track they take. Lengths are in hundredths of a bead.

pub const max_ribbons = 5
pub const max_count = 99
pub const bead_length = 100

pub type RibbonId = Int where 0 <= it < max_ribbons
pub type Count = Int where 1 <= it <= max_count
pub type Color = blue | red | gold | green | white | violet | pink

// Matching beads that follow one another in one ribbon. On a track, a run of one is a loose bead,
// and any longer run is a token.
pub data Run { ribbon: RibbonId, color: Color, count: Count = 1 }

// How much track the run takes as one piece. A token needs more room for a second digit.
pub fn Run.length(self) -> Int {
  // It's one bead, or 2.2 for a token, or 2.8 if the count has two digits.
  claim if @count == 1 { result == bead_length }
  claim if 2 <= @count < 10 { 10 * result == 22 * bead_length }
  claim if @count >= 10 { 10 * result == 28 * bead_length }
  claim if @count >= 3 { bead_length < result < @count * bead_length }

  match @count {
    1 => bead_length
    2..=9 => 220
    else => 280
  }
}

// Whether the run takes no more track as one piece than it would as loose beads.
pub fn Run.is_compact(self) -> Bool {
  claim result == (@count != 2)

  @length() <= @count * bead_length
}

// Whether one token could stand for this run and the next. Beads of different ribbons never share
// a token, even if their colors match, since they're bound for different looms.
pub fn Run.can_join(self, next: Run) -> Bool {
  claim result == (@ribbon == next.ribbon and @color == next.color and @count + next.count < 100)

  @ribbon == next.ribbon and @color == next.color and @count + next.count <= max_count
}

// The part of a ribbon that this run stands for.
pub spec fn Run.strand(self, ribbon: Int) -> List<Color> {
  if @ribbon == ribbon { List.filled(@count, @color) } else { [] }
}
