import ./beads { Color }
import ./overlap
import ./running { run_for }
import ./timing { ticks_per_second }

// Three ribbons meet at one place, by stretches 2, 3 and 4, and cross a bridge. A press after each
// spool folds its runs, which are all of the length that's given for it.
fn three_ways(runs: [Size; 3]) -> Mill {
  legs = [
    Leg { length: 90_000, carries: [0, 1, 2], gauge: :narrow },
    Leg { length: 600, carries: [0, 1, 2] },
    Leg { length: 600, carries: [0] },
    Leg { length: 610, carries: [1] },
    Leg { length: 737, carries: [2] },
    Leg { length: 400, carries: [0], has_socket: true },
    Leg { length: 400, carries: [1], has_socket: true },
    Leg { length: 400, carries: [2], has_socket: true },
  ]

  var mill = Mill(legs, runs.map(run => List.filled(run, Color.blue) + List.filled(run, Color.red)))
  for socket in 5..8 { mill.set_press(socket, :fold) }
  mill
}

// How far a stretch's front piece has its nose past the line where it would wait to merge.
fn past_the_line(mill: Mill, index: Size) -> Int? {
  front = try mill.network.stretches[index].pieces.first()
  front.at + front.run.length() / 2 - (mill.network.stretches[index].length - 150)
}

test "three busy tracks take strict turns at a merge" {
  var mill = three_ways([1, 1, 1])
  run_for(edit mill, 40)
  ribbons = mill.network.stretches[0].pieces.map(piece => piece.run.ribbon)
  expect ribbons.size > 120
  for k in 30..ribbons.size { expect ribbons[k - 2..=k].sorted() == [0, 1, 2] }
}

test "at a three-way merge, one piece crosses at a time, and none gets ahead of one that was waiting" {
  var mill = three_ways([each(1, 3, 10), each(1, 3, 10), each(1, 3, 10)])
  var waiting_since: List<Int?> = [none, none, none], crossings = [0, 0, 0]
  merge = overlap.Meeting { ending: [2, 3, 4], beginning: [1] }
  for tick in 0..30 * ticks_per_second {
    before = List.filled_by(3, k => past_the_line(mill, k + 2) else -1)
    mill.step()
    after = List.filled_by(3, k => past_the_line(mill, k + 2) else -1)
    expect after.count(past => past > 0) <= 1
    expect merge.overlap(mill.network) == none
    for k in 0..3 {
      if before[k] > 0 or after[k] <= 0 { continue }
      crossings[k] += 1

      // Pieces that came to the line within a tick of each other may go in either order.
      expect waiting_since.all(other => (other else tick) >= (waiting_since[k] else tick) - 1)
    }

    for k in 0..3 {
      waiting_since[k] = if after[k] == 0 { waiting_since[k] else tick } else { none }
    }
  }

  expect crossings.all(count => count >= 10)
}

test "a track doesn't wait at a merge for others that have emptied" {
  ribbon = each(0..3)
  var mill = three_ways([10, 10, 10])
  run_for(edit mill, 20)
  for other in 0..3 { mill.set_running(other, other == ribbon) }
  run_for(edit mill, 20)
  crossed = mill.network.stretches[0].pieces.size
  for _ in 0..30 * ticks_per_second {
    was_at_line = past_the_line(mill, ribbon + 2) == 0
    mill.step()
    expect not (was_at_line and past_the_line(mill, ribbon + 2) == 0)
  }

  expect mill.network.stretches[0].pieces.size > crossed + 10
}

// The lengths of the turns that a track has at a three-way merge, once the queues have built up.
fn turns_of(ribbon: RibbonId, runs: [Size; 3], setting: Setting) -> List<Int> {
  var mill = three_ways(runs)
  mill.steer(1, setting)
  run_for(edit mill, 120)

  var lengths = Set<Int>(), length = 0
  for k, piece in mill.network.stretches[0].pieces {
    if piece.run.ribbon == ribbon {
      length += 1
    } else if length > 0 {
      if k > 40 { lengths.add(length) }
      length = 0
    }
  }

  lengths.keys().sorted()
}

test "a favored track gets three pieces a turn and the others one, whether beads or tokens" {
  (favored, ribbon, run) = (each(0..3), each(0..3), each(1, 3))
  expect turns_of(ribbon, [run; 3], :favor(favored)) == [if ribbon == favored { 3 } else { 1 }]
}

test "a merge that keeps runs ends a turn when the color changes" {
  expect List.filled_by(3, ribbon => turns_of(ribbon, [1, 2, 5], :keep_runs)) == [[1], [2], [1]]
}

// A three-way merge where only the first track's runs are folded.
fn one_folded(run: Size) -> Mill {
  var mill = three_ways([run, 2, 5])
  for socket in 6..8 { mill.set_press(socket, none) }
  mill.steer(1, :even_shares)
  mill
}

// The beads in each turn that has been had at a three-way merge, once the queues had built up.
fn beads_in_turns(mill: Mill) -> List<(RibbonId, Int)> {
  var turns = List<(RibbonId, Int)>()
  for piece in mill.network.stretches[0].pieces {
    if turns.last()?.0 != piece.run.ribbon { turns.push((piece.run.ribbon, 0)) }
    turns[turns.size - 1].1 += piece.run.count
  }

  turns[40..turns.size - 1]
}

test "with even shares, a token is followed by as many loose beads from each other track" {
  count = each(3, 7, 12)
  var mill = one_folded(count)
  run_for(edit mill, 150)
  turns = beads_in_turns(mill)
  expect turns.size > 20 and turns.all(turn => turn.1 == count)
  for k in 2..turns.size {
    expect turns[k - 2..=k].map(turn => Int(turn.0)).sorted() == [0, 1, 2]
  }
}

// The player chooses a setting, stops or starts a spool, and lets a few ticks go by.
data Steer { setting: Setting, ribbon: u8, is_running: Bool, ticks: u8 }
type Steers = List<Steer> where it.size <= 20

// What an onlooker knows of a three-way merge. `following` is the track whose turn goes on, and
// `overtaken` counts the pieces from each track that have crossed while each one has waited. `log`
// has every piece that has crossed, and the last `crossed` of them are the turn that's going on.
data Onlooker {
  following: Int? = none,
  crossed: Int = 0,
  overtaken: [[Int; 3]; 3] = [[0; 3]; 3],
  log: List<Run> = [],
}

// Whether the turn that's going on has yet to carry its share.
fn Onlooker.is_short_of_share(self, track: Int) -> Bool {
  (earlier, turn) = (@log[..@log.size - @crossed], @log[@log.size - @crossed..])
  since = earlier[(earlier.find_last_where(run => run.ribbon == track) else -1) + 1..]
  turn.sum(run => Int(run.count)) < (since.map(run => Int(run.count)).max() else 1)
}

// Steps the mill, checks it against the rules of a turn, and returns the most that have overtaken.
fn Onlooker.watch(edit self, edit mill: Mill, setting: Setting) -> Int {
  before = List.filled_by(3, k => past_the_line(mill, k + 2) else -1)
  mill.step()
  after = List.filled_by(3, k => past_the_line(mill, k + 2) else -1)
  expect overlap.Meeting { ending: [2, 3, 4], beginning: [1] }.overlap(mill.network) == none

  // A turn that goes on does so at once.
  if @following.take() is some(track) { expect after[track] > 0 }
  for k in 0..3 {
    if after[k] != 0 { @overtaken[k] = [0; 3] }
    for other in 0..3 {
      // Within a tick the tracks move in order, so an earlier one's piece came to the line first.
      was_waiting = after[k] == 0 and (before[k] == 0 or k < other)
      if was_waiting and before[other] <= 0 < after[other] { @overtaken[k][other] += 1 }
    }

    last = mill.joints[k + 2].passed else continue
    if last.tick != mill.tick { continue }
    @crossed += 1
    @log.push(last.run)
    may_go_on = match setting {
      :keep_runs if mill.network.stretches[k + 2].pieces.first()?.run.color == last.run.color =>
        @crossed < 12
      :favor(ribbon) if ribbon == k => @crossed < 3
      :even_shares => @is_short_of_share(k) and @overtaken.all(counts => counts[k] < 12)
      else => false
    }

    if after[k] == 0 and may_go_on { @following = k } else { @crossed = 0 }
    expect mill.approaches[k + 2].turn.pieces == @crossed
  }

  @overtaken.flat_map(counts => counts[..]).max() else 0
}

test "however a merge is steered, its turns keep the rules, and no track is shut out" (
  steers: Steers,
  folding: [Bool; 3],
) {
  set_time_limit(2m)
  var mill = three_ways([40, 7, 300]), onlooker = Onlooker {}
  for k in 0..3 {
    if not folding[k] { mill.set_press(5 + k, none) }
  }

  for steer in [Steer { setting: :keep_runs, ribbon: 0, is_running: true, ticks: 255 }] + steers {
    mill.steer(1, steer.setting)
    mill.set_running(steer.ribbon % 3, steer.is_running)
    for _ in 0..steer.ticks { expect onlooker.watch(edit mill, steer.setting) <= 12 }
  }
}

test "twelve pieces get past one that waits, and no more, however often the setting changes" {
  var mill = three_ways([300, 300, 300]), onlooker = Onlooker {}, most = 0
  for socket in 5..8 { mill.set_press(socket, none) }
  period = each(1, 7, 100)
  for tick in 0..60 * ticks_per_second {
    setting: Setting = if tick / period % 32 == 7 { :favor(tick % 3) } else { :keep_runs }
    mill.steer(1, setting)
    most = max(most, onlooker.watch(edit mill, setting))
  }

  expect most == 12
}

test "even shares keep the rules for any mix of tokens and loose beads, as the setting comes and goes" {
  set_time_limit(2m)
  var mill = three_ways([each(1, 7, 13, 99), each(2, 3, 20), each(1, 5)]), onlooker = Onlooker {}
  others = [Setting.take_turns, :keep_runs, :favor(0), :favor(1), :favor(2)]
  for tick in 0..60 * ticks_per_second {
    setting: Setting = if tick % 410 < 30 { others[tick / 410 % 5] } else { :even_shares }
    mill.steer(1, setting)
    expect onlooker.watch(edit mill, setting) <= 12
  }

  expect onlooker.log.size > 100
}

test "a share of more than twelve is cut short only once twelve have got past a piece that waits" {
  // With the third spool stopped, nothing waits while the next token is being folded.
  is_third_running = each(true, false)
  var mill = one_folded(30), onlooker = Onlooker {}, most = 0, longest = 0
  mill.set_running(2, is_third_running)
  for _ in 0..120 * ticks_per_second {
    most = max(most, onlooker.watch(edit mill, :even_shares))
    longest = max(longest, onlooker.crossed + 1)
  }

  expect most == 12
  expect (longest > 12) == not is_third_running
}
