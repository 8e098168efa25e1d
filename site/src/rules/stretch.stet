// One stretch of track, from a joint to the next. Pieces slide along it in single file, and leave
// through the hopper at its far end, which is where a press does its work.
import ./beads { Color, RibbonId, Run, bead_length }

// A bead or a token. `at` is how far its middle has come along the stretch.
pub type Piece {
  pub readonly run: Run,
  pub readonly at: Size = 0,
  pub readonly is_held_up: Bool = false,
}
  // No token takes more track than the beads that it replaces.
  claim @run.length() <= @run.count * bead_length

// How far its leading end has come.
pub fn Piece.nose(self) -> Int { @at + @run.length() / 2 }

// `carries` lists the ribbons that come this way, and `pieces` begins with the one in front.
pub type Stretch {
  pub readonly length: Size,
  pub readonly carries: List<RibbonId>,
  pub readonly pieces: List<Piece> = [],
  pub readonly hopper: Run? = none,
}
  // Nothing strays onto a stretch that isn't on its ribbon's route.
  claim every piece in @pieces { @carries.has(piece.run.ribbon) }
  claim if @hopper is some(run) { @carries.has(run.ribbon) }
  // No piece runs off the far end, or overlaps the one in front.
  claim every piece in @pieces { piece.at <= @length }
  claim every k in 1..@pieces.size {
    2 * (@pieces[k - 1].at - @pieces[k].at) >= @pieces[k - 1].run.length() + @pieces[k].run.length()
  }

pub fn Stretch.new(length: Size, carries: List<RibbonId>) -> Stretch { Stretch { length, carries } }

// The distance between the middles of two pieces that touch.
pub fn spacing(one: Run, other: Run) -> Int { (one.length() + other.length()) / 2 }

// The part of a ribbon that's on this stretch, from front to back.
pub spec fn Stretch.strand(self, ribbon: Int) -> List<Color> {
  in_hopper: List<Color> = if @hopper is some(run) { run.strand(ribbon) } else { [] }
  in_hopper + @pieces.flat_map(piece => piece.run.strand(ribbon))
}

// How many beads are on this stretch, whether loose or counted on a token.
pub spec fn Stretch.bead_count(self) -> Int {
  (@hopper?.count else 0) + @pieces.sum(piece => piece.run.count)
}

// Whether this is what a stretch becomes when a piece is put at its near end.
pub spec fn Stretch.has_gained(self, was: Stretch, run: Run) -> Bool {
  @length == was.length
    and @hopper == was.hopper
    and @pieces.size == was.pieces.size + 1
    and @pieces[was.pieces.size].run == run
    and @pieces[was.pieces.size].at == 0
    and every k, piece in was.pieces { @pieces[k] == piece }
}

// Whether these are a stretch's pieces once the one that had arrived has gone.
pub spec fn Stretch.has_lost_front(self, was: Stretch) -> Bool {
  was.arrival() is not none
    and @pieces.size == was.pieces.size - 1
    and every k, piece in @pieces { was.pieces[k + 1] == piece }
}

pub fn Stretch.has_room_for(self, run: Run) -> Bool {
  last = @pieces.last() else return true
  last.at >= spacing(run, last.run)
}

// The front piece's run, once that piece has reached the far end.
pub fn Stretch.arrival(self) -> Run? {
  front = try @pieces.first()
  if front.at >= @length { front.run } else { none }
}

// Puts a piece at the near end.
pub fn Stretch.put(edit self, run: Run) {
  proved require run.is_compact() and @carries.has(run.ribbon) and @has_room_for(run)
  claim every ribbon: Int {
    @strand(ribbon) == (old self).strand(ribbon) + run.strand(ribbon)
  }

  claim @bead_count() == old @bead_count() + run.count

  @pieces.push(Piece { run })
}

// Moves each piece on by `speed`, or as far as it can go. The front piece stops at `front_stop`,
// and the others with their noses at `stop_line`. None ever moves back.
pub fn Stretch.slide(edit self, speed: u8, front_stop: Int, stop_line: Int) {
  claim every ribbon: Int { @strand(ribbon) == (old self).strand(ribbon) }
  claim @bead_count() == old @bead_count()
  claim @pieces.size == old @pieces.size

  // A piece is held up if it goes less than its full speed, unless it has only just arrived.
  claim every k, piece in @pieces {
    was = (old @pieces)[k]
    piece.run == was.run
      and was.at <= piece.at <= was.at + speed
      and piece.is_held_up == (piece.at - was.at < speed and not (was.at < piece.at == @length))
  }

  // It goes as far as it may, and no farther.
  claim every k, piece in @pieces {
    was = (old @pieces)[k]
    room = if k == 0 {
      min(front_stop, @length) - piece.at
    } else {
      min(stop_line, @pieces[k - 1].at - @pieces[k - 1].run.length() / 2) - piece.nose()
    }

    (piece.at == was.at or room >= 0) and (piece.at == was.at + speed or room <= 0)
  }

  for k in 0..@pieces.size {
    piece = @pieces[k]
    stop = if k == 0 {
      min(front_stop, @length)
    } else {
      min(
        stop_line - piece.run.length() / 2,
        @pieces[k - 1].at - spacing(piece.run, @pieces[k - 1].run),
      )
    }

    at = max(piece.at, min(piece.at + speed, stop))
    is_arriving = piece.at < at and at == @length
    @pieces[k] = Piece { run: piece.run, at, is_held_up: at < piece.at + speed and not is_arriving }
  }
}

// Whether a piece has arrived that can go into the hopper.
pub spec fn Stretch.can_gather(self) -> Bool {
  front = @pieces.first() else return false
  front.at == @length and (@hopper is none or @hopper is some(held) and held.can_join(front.run))
}

// What the hopper holds once it has taken that piece, if there is one.
pub spec fn Stretch.gathered(self) -> Run? {
  if not @can_gather() { return @hopper }
  Run { ..@pieces[0].run, count: @pieces[0].run.count + (@hopper?.count else 0) }
}

// Takes the piece that has arrived into the hopper, unless it doesn't match what's there already.
pub fn Stretch.gather(edit self) -> Bool {
  claim every ribbon: Int { @strand(ribbon) == (old self).strand(ribbon) }
  claim @bead_count() == old @bead_count()
  claim result == (old self).can_gather() and @hopper == (old self).gathered()

  run = @arrival() else return false
  if @hopper is some(held) {
    if not held.can_join(run) { return false }
    @hopper = Run { ..held, count: held.count + run.count }
  } else {
    @hopper = run
  }

  _ = @pieces.remove(0)
  true
}

// Takes these beads out of the hopper.
pub fn Stretch.draw_off(edit self, run: Run) {
  proved require @hopper is some(held)
    and run == Run { ..held, count: run.count }
    and run.count <= held.count
  claim every ribbon: Int {
    run.strand(ribbon) + @strand(ribbon) == (old self).strand(ribbon)
  }

  claim @bead_count() == old @bead_count() - run.count

  left = (@hopper?.count else 0) - run.count
  @hopper = if left > 0 { Run { ..run, count: left } } else { none }
}
