// The far end of a stretch, and what becomes of a piece that gets there. It goes into a press or a
// loom, or else straight on.
import ./beads { RibbonId, Run }
import ./network { Network, has_passed_on }
import ./press { Press }
import ./stretch { Stretch, spacing }
import ./timing { Passing }

// How many ticks a loom takes to weave a bead. It weaves whatever arrives, but it's slow to pick
// beads off a token.
const weaving_ticks = 7
const picking_ticks = 26

// Speeds are in hundredths of a bead for each tick.
pub table Gauge | speed: u8 {
  wide          | 20
  narrow        | 7
}

// A stretch of a garden's layout. A socket is at its far end.
pub data Leg {
  length: Size,
  carries: List<RibbonId>,
  gauge: Gauge = :wide,
  has_socket: Bool = false,
}

// `onward` lists the stretches that leave a joint, and `rivals` the others that end there. `busy`
// is how long a loom will be at its last bead. `passed` is the last thing that went through, and
// when. A press that's taken away leaves its tray, until all that was inside it has rolled on.
pub data Joint {
  leg: Leg,
  onward: List<Size>,
  rivals: List<Size>,
  press: Press? = none,
  has_tray: Bool = false,
  busy: Size = 0,
  passed: Passing? = none,
}

pub fn Joint.is_loom(self) -> Bool { @onward.is_empty() }

pub fn Joint.has_machine(self) -> Bool { @press is not none or @has_tray }

pub fn Joint.is_merge(self) -> Bool { not @rivals.is_empty() }

// How far a front piece can go before it touches one that has just left.
pub fn Joint.stop_for(self, stretches: [Stretch], run: Run) -> Int {
  claim result <= @leg.length and every next in @onward {
    if stretches[next].pieces.last() is some(last) {
      2 * (@leg.length - result + last.at) >= run.length() + last.run.length()
    }
  }

  claim result == @leg.length or any next in @onward {
    stretches[next].pieces.last() is some(last)
      and 2 * (@leg.length - result + last.at) == run.length() + last.run.length()
  }

  var stop = @leg.length
  for next in @onward {
    last = stretches[next].pieces.last() else continue
    stop = min(stop, @leg.length + last.at - spacing(run, last.run))
  }

  stop
}

// Works for one tick, and returns what went through.
pub fn Joint.work(edit self, edit network: Network, index: Size, tick: Size) -> Run? {
  run = if edit @press is some(press) {
    press.work(edit network, index)
  } else if @is_loom() {
    @weave(edit network, index)
  } else {
    let_through(edit network, index)
  }

  if run is some(passed) { @passed = Passing { run: passed, tick } }
  run
}

fn let_through(edit network: Network, index: Size) -> Run? {
  require index < network.stretches.size
  claim has_passed_on(old network, network, index, result)
  claim if old network.stretches[index].hopper is none {
    (was, now) = ((old network).stretches[index], network.stretches[index])
    now.hopper is none
      and if result is none {
        now.pieces == was.pieces
      } else {
        result == was.arrival() and now.has_lost_front(was)
      }
  }

  // Whatever has arrived goes on just as it is, as soon as there's room.
  claim if old network.stretches[index].hopper is none
      and (old network).stretches[index].arrival() is some(arrived)
      and (old network).next_stretch(index, arrived.ribbon) is not none {
    result == (old network).outcome(index, arrived, :whole_run)
  }

  // A press that was taken out may have left a run behind.
  if network.stretches[index].hopper is not none { return network.release(index, :one_bead) }

  run = try network.stretches[index].arrival()
  next = try network.next_stretch(index, run.ribbon)
  if not network.stretches[next].has_room_for(run) { return none }
  _ = network.gather(index)
  network.release(index, :whole_run)
}

fn Joint.weave(edit self, edit network: Network, index: Size) -> Run? {
  require index < network.stretches.size
  claim has_passed_on(old network, network, index, result)

  // A loom takes the next bead as soon as it's free, and is never busy for more than 26 ticks.
  spec door = (old network).stretches[index]
  spec next = if door.hopper is none { door.arrival() } else { door.hopper }
  claim if old @busy <= 1 and next is some(run) {
    result == (old network).outcome(index, run, :one_bead) and @busy <= 26
  } else {
    result is none and @busy == max(old @busy - 1, 0)
  }

  if @busy > 0 { @busy -= 1 }
  if @busy > 0 { return none }

  if network.stretches[index].hopper is none { _ = network.gather(index) }
  held = try network.stretches[index].hopper
  @busy = if held.count > 1 { picking_ticks } else { weaving_ticks }
  network.release(index, :one_bead)
}
