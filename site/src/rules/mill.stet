// The traffic on a network: spools that feed it, merges that take turns, presses and looms. It only
// chooses among the network's moves, so nothing here can lose a bead or put one out of order.
import random
import ./beads { RibbonId, Run }
import ./network { Network, Plan }
import ./patterns { Pattern }
import ./press { Kind, Press }
import ./stretch

pub const ticks_per_second = 60

// Speeds are in hundredths of a bead for each tick.
pub table Gauge | speed: u8 {
  wide          | 20
  narrow        | 7
}

// Pieces wait for their turn with their noses this far short of a merge. That's more than half of
// the longest token, so they're clear of whatever goes through.
const merge_clearance = 150

// How many ticks a spool takes to thread a bead, and a loom to weave one. A loom weaves whatever
// arrives, but it's slow to pick beads off a token.
pub const threading_ticks = 11
const weaving_ticks = 7
const picking_ticks = 26

pub data Leg {
  length: Size,
  carries: List<RibbonId>,
  gauge: Gauge = :wide,
  has_socket: Bool = false,
}

// The far end of a stretch. `onward` lists the stretches that leave it, and `rivals` the others
// that end there. `queued` is how long the front piece has waited to merge, and `busy` how long a
// loom will be at its last bead. `passed` is the last thing that went through, and when.
pub data Joint {
  leg: Leg,
  onward: List<Size>,
  rivals: List<Size>,
  press: Press? = none,
  queued: Size = 0,
  busy: Size = 0,
  passed: Passing? = none,
}

pub data Passing { run: Run, tick: Size }

pub data Spool { pattern: Pattern, is_running: Bool = true, busy: Size = 0 }

pub type Mill {
  pub readonly network: Network,
  pub readonly joints: List<Joint>,
  pub readonly spools: List<Spool>,
  pub readonly tick: Size = 0,
  rng: random.Rng,
}

// `legs` runs from the looms back to the spools, and there's a pattern for each ribbon.
pub fn Mill.new(legs: [Leg], patterns: [Pattern]) -> Mill {
  network = Network(legs.map(leg => Plan { length: leg.length, carries: leg.carries }))
  onward =
    List.filled_by(legs.size, k => legs[k].carries.filter_map(id => network.next_stretch(k, id)))
  joints = List.filled_by(legs.size, k => {
    rivals = List
      .filled_by(legs.size, other => Size(other))
      .filter(other => other != k and onward[other].any(next => onward[k].has(next)))
    Joint { leg: legs[k], onward: onward[k], rivals }
  })

  Mill { network, joints, spools: patterns.map(pattern => Spool { pattern }), rng: random.new(73) }
}

pub fn Joint.is_loom(self) -> Bool { @onward.is_empty() }

pub fn Joint.is_merge(self) -> Bool { not @rivals.is_empty() }

// Puts a press in a socket, or takes it out. Whatever the old one held rolls on as loose beads.
pub fn Mill.set_press(edit self, index: Size, kind: Kind?) {
  require @joints[index].leg.has_socket

  @joints[index].press = kind.map(chosen => Press(chosen, @network, index))
}

pub fn Mill.set_pattern(edit self, ribbon: RibbonId, pattern: Pattern) {
  @spools[ribbon].pattern = pattern
}

pub fn Mill.set_running(edit self, ribbon: RibbonId, is_running: Bool) {
  @spools[ribbon].is_running = is_running
}

// The stretches nearest the looms move first, which makes room for those behind them.
pub fn Mill.step(edit self) {
  @tick += 1
  for index in 0..@joints.size {
    @slide(index)
    if @work_joint(index) is some(run) { @joints[index].passed = Passing { run, tick: @tick } }
  }

  for ribbon in 0..@spools.size { @thread(ribbon) }
}

fn Mill.slide(edit self, index: Size) {
  front = @network.stretches[index].pieces.first() else return
  leg = @joints[index].leg
  var front_stop = @stop_for(index, front.run), stop_line = leg.length
  if @joints[index].is_merge() {
    stop_line -= merge_clearance
    @joints[index].queued = if front.nose() == stop_line { @joints[index].queued + 1 } else { 0 }
    if not @has_right_of_way(index) {
      front_stop = min(front_stop, stop_line - front.run.length() / 2)
    }
  }

  @network.slide(index, leg.gauge.speed, front_stop, stop_line)
}

// How far a front piece can go before it touches one that has just left. It can go right into a
// press.
fn Mill.stop_for(self, index: Size, run: Run) -> Int {
  joint = @joints[index]
  var stop = joint.leg.length
  if joint.press is not none { return stop }
  for next in joint.onward {
    last = @network.stretches[next].pieces.last() else continue
    stop = min(stop, joint.leg.length + last.at - stretch.spacing(run, last.run))
  }

  stop
}

// One piece crosses a merge at a time, and the one that has waited longest goes next. So two busy
// tracks interleave piece by piece, which is what breaks up their runs.
fn Mill.has_right_of_way(self, index: Size) -> Bool {
  @is_crossing(index)
    or @joints[index].rivals.all(
      rival => not @is_crossing(rival) and @joints[rival].queued <= @joints[index].queued
    )
}

fn Mill.is_crossing(self, index: Size) -> Bool {
  stretch = @network.stretches[index]
  stretch.pieces.first() is some(front) and front.nose() > stretch.length - merge_clearance
}

fn Mill.work_joint(edit self, index: Size) -> Run? {
  if edit @joints[index].press is some(press) { return press.work(edit @network, index) }
  if @joints[index].is_loom() { @weave(index) } else { @let_through(index) }
}

fn Mill.let_through(edit self, index: Size) -> Run? {
  // A press that was taken out may have left a run behind.
  if @network.stretches[index].hopper is not none { return @network.release(index, :one_bead) }

  run = try @network.stretches[index].arrival()
  next = try @network.next_stretch(index, run.ribbon)
  if not @network.stretches[next].has_room_for(run) { return none }
  _ = @network.gather(index)
  @network.release(index, :whole_run)
}

fn Mill.weave(edit self, index: Size) -> Run? {
  edit busy = @joints[index].busy
  if busy > 0 { busy -= 1 }
  if busy > 0 { return none }

  if @network.stretches[index].hopper is none { _ = @network.gather(index) }
  held = try @network.stretches[index].hopper
  busy = if held.count > 1 { picking_ticks } else { weaving_ticks }
  @network.release(index, :one_bead)
}

// Beads are threaded by hand, so now and then there's a pause, and a press can't tell it from the
// end of a run.
fn Mill.thread(edit self, ribbon: RibbonId) {
  edit spool = @spools[ribbon]
  if spool.busy > 0 { spool.busy -= 1 }
  if spool.busy > 0 or not spool.is_running { return }

  color = patterns.color_of(spool.pattern, @network.ribbons[ribbon].sent.size)
  if not @network.send(ribbon, color) { return }
  spool.busy = threading_ticks + (if @rng.below(16) == 0 { @rng.between(10, 40) } else { 0 })
}
