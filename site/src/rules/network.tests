// Ribbons 0 and 1 merge, share a stretch, and part again. The spools' stretches are 3 and 4.
fn merge_and_fork() -> Network {
  routes: List<List<RibbonId>> = [[0], [1], [0, 1], [0], [1]]
  Network(routes.map(carries => Plan { length: 300, carries }))
}

fn slide_all(edit network: Network) {
  for index in 0..network.stretches.size {
    for _ in 0..3 { network.slide(index, 100, 300, 300) }
  }
}

fn gather_run(edit network: Network, color: Color, count: beads.Count) {
  for _ in 0..count {
    expect network.send(0, color)
    slide_all(edit network)
    expect network.gather(3)
  }
}

test "each ribbon follows the stretches that carry it" {
  network = merge_and_fork()
  expect (network.first_stretch(0), network.first_stretch(1)) == (some(3), some(4))
  expect (network.next_stretch(3, 0), network.next_stretch(4, 1)) == (some(2), some(2))
  expect (network.next_stretch(2, 0), network.next_stretch(2, 1)) == (some(0), some(1))
  expect network.next_stretch(1, 1) is none
  expect network.first_stretch(2) is none
}

test "seven blue leave as one token" {
  var network = merge_and_fork()
  gather_run(edit network, :blue, 7)
  expect network.release(3, :whole_run) == Run { ribbon: 0, color: :blue, count: 7 }
  expect network.stretches[2].pieces.map(piece => piece.run.count) == [7]
}

test "a pair leaves as loose beads, even if a token is asked for" {
  var network = merge_and_fork()
  gather_run(edit network, :red, 2)
  expect network.release(3, :whole_run) == Run { ribbon: 0, color: :red }
  expect network.release(3, :whole_run) is none
  slide_all(edit network)
  expect network.release(3, :whole_run) == Run { ribbon: 0, color: :red }
}

type Index = Int where 0 <= it < 5
type Move = send(is_second: Bool, is_red: Bool) | gather(Index) | release(Index, Portion)

test "after any moves at all, the looms end up with just what was sent" (moves: List<Move>) {
  var network = merge_and_fork(), sent: List<List<Color>> = [[], []]
  for move in moves {
    match move {
      :send(is_second, is_red) => {
        ribbon: RibbonId = if is_second { 1 } else { 0 }
        color = if is_red { Color.red } else { Color.blue }
        if network.send(ribbon, color) { sent[ribbon].push(color) }
      }
      :gather(index) => _ = network.gather(index)
      :release(index, portion) => _ = network.release(index, portion)
    }

    slide_all(edit network)
  }

  for _ in 0..moves.size + 5 {
    for index in 0..5 {
      _ = network.gather(index)
      _ = network.release(index, :one_bead)
    }

    slide_all(edit network)
  }

  expect network.ribbons[..2].map(ribbon => ribbon.woven) == sent
}
