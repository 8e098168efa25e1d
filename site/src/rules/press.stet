// Presses, which fold runs into tokens or unfold them again. Times are in ticks, 60 to a second.
import ./beads { RibbonId, Run }
import ./network { Network, has_passed_on }
import ./stretch { Stretch }
import ./tally { Tally, has_recorded }
import ./timing { ticks_per_second }

part proofs/queue

const least_patience = 15
pub const most_patience = 150
const patience_per_piece = 9

// A press can see all of each stretch that begins within this distance beyond it.
const sight = 30 * beads.bead_length

pub type Kind = fold | unfold

// `waited` is the time since the run in its hopper last grew, and `queue` is how many pieces it
// sees held up beyond it. `beads_out` counts all that it has passed on, and `lately` has the last
// minute's pieces.
pub data Press {
  kind: Kind,
  waited: Size = 0,
  queue: Size = 0,
  beads_out: Size = 0,
  lately: Tally = Tally(),
}

// How long a folding press waits for a run to go on. If the track beyond is clear, every tick of
// waiting is a tick that the track stands empty. Behind a queue, the token would have to wait
// anyway.
pub fn patience(queue: Size) -> Int {
  // It's a quarter of a second, and 0.15 more for each piece, up to two and a half.
  claim 100 * result == min(25 + 15 * queue, 250) * ticks_per_second

  min(least_patience + min(queue, most_patience) * patience_per_piece, most_patience)
}

pub proof fn a_longer_queue_means_more_patience(shorter: Size, longer: Size) {
  require shorter < longer
  claim patience(shorter) < patience(longer)
    or 2 * patience(shorter) == 2 * patience(longer) == 5 * ticks_per_second
}

// A press for the end of a stretch. It has already looked ahead, since the game may be paused.
pub fn Press.new(kind: Kind, network: Network, index: Size) -> Press {
  require index < network.stretches.size
  claim result.kind == kind and result.beads_out == 0 and result.lately.is_new()

  Press { kind, queue: look_ahead(network, index) }
}

// Works for one tick at the end of a stretch, and returns what it passed on.
pub fn Press.work(edit self, edit network: Network, index: Size) -> Run? {
  require index < network.stretches.size
  spec door = (old network).stretches[index]
  claim @kind == old @kind and has_passed_on(old network, network, index, result)
  claim @beads_out == old @beads_out + (result?.count else 0)
  claim has_recorded(old @lately, @lately, result)

  // A folding press lets its run go when a piece that can't join it has arrived, or when it has
  // waited as long as the queue on that run's route calls for. It's never sooner, and it's only
  // later if there's no room.
  claim if @kind == :fold {
    @waited == (if door.can_gather() { 0 } else { old @waited + 1 })
  }

  claim if @kind == :fold and door.gathered() is some(held) {
    is_broken = door.arrival() is not none and not door.can_gather()
    is_due = is_broken or @waited >= patience(@queue)
    @queue == queue_in_sight(old network, index, held.ribbon)
      and result == (if is_due { (old network).outcome(index, held, :whole_run) } else { none })
  }

  // While it's empty, it shows the longest queue that its next run could meet.
  claim if @kind == :fold and door.gathered() is none {
    every id in door.carries { @queue >= queue_in_sight(old network, index, id) }
      and (@queue == 0
        or any id in door.carries { @queue == queue_in_sight(old network, index, id) })
  }

  // An unfolding press lets out one bead whenever it has one, and there's room.
  spec unfolding = if door.hopper is none { door.arrival() } else { door.hopper }
  claim if @kind == :unfold and unfolding is some(held) {
    result == (old network).outcome(index, held, :one_bead)
  }

  run = match @kind {
    :fold => @fold(edit network, index)
    :unfold => unfold(edit network, index)
  }

  @beads_out += run?.count else 0
  @lately.record(run)
  run
}

fn Press.fold(edit self, edit network: Network, index: Size) -> Run? {
  @waited = if network.gather(index) { 0 } else { @waited + 1 }
  @queue = look_ahead(network, index)
  held = try network.stretches[index].hopper

  // Whatever is still waiting at the door doesn't match, so the run is over.
  is_over = network.stretches[index].arrival() is some(next) and not held.can_join(next)
  if is_over or @waited >= patience(@queue) { network.release(index, :whole_run) } else { none }
}

fn unfold(edit network: Network, index: Size) -> Run? {
  if network.stretches[index].hopper is none { _ = network.gather(index) }
  network.release(index, :one_bead)
}

// The queue on the way that a press's run will go. While it has none, it's the longest that the
// next run could meet.
fn look_ahead(network: Network, index: Size) -> Size {
  require index < network.stretches.size

  stretch = network.stretches[index]
  if stretch.hopper is some(held) { return queue_beyond(network, index, held.ribbon) }
  stretch.carries.map(ribbon => queue_beyond(network, index, ribbon)).max() else 0
}

// How many pieces are held up along the way that this ribbon goes.
fn queue_beyond(network: Network, index: Size, ribbon: RibbonId) -> Size {
  require index < network.stretches.size
  claim result == queue_in_sight(network, index, ribbon)

  var queue = 0, seen = 0, here = index
  while seen < sight and network.next_stretch(here, ribbon) is some(next) {
    invariant here <= index
      and queue + held_up(network.stretches[..here], ribbon, sight - seen)
        == queue_in_sight(network, index, ribbon)

    proof skip_other_branches(network.stretches[..here], next + 1, ribbon, sight - seen)
    queue += network.stretches[next].pieces.count(piece => piece.is_held_up)
    seen += network.stretches[next].length
    here = next
  }

  proof skip_other_branches(network.stretches[..here], 0, ribbon, sight - seen)
  queue
}
