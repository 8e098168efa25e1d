const blue = Run { ribbon: 0, color: :blue }
const red = Run { ribbon: 0, color: :red }

// A stretch of ten beads' length, where these runs have queued up at the far end.
fn queue_of(runs: [Run]) -> Stretch {
  var stretch = Stretch(1000, [0])
  for run in runs {
    stretch.put(run)
    for _ in 0..50 { stretch.slide(20, 1000, 1000) }
  }

  stretch
}

test "pieces queue up end to end, and a token takes its own length" {
  stretch = queue_of([red, Run { ..blue, count: 7 }, red, red])
  expect stretch.pieces.map(piece => piece.at) == [1000, 840, 680, 580]
  expect stretch.pieces.map(piece => piece.is_held_up) == [true, true, true, true]
}

test "a piece that follows the front one stops with its nose at the line, whatever its length" {
  (count, middle) = each((1, 650), (9, 590), (10, 560))
  var stretch = queue_of([red])
  stretch.put(Run { ..blue, count })
  for _ in 0..50 { stretch.slide(20, 1000, 700) }
  expect stretch.pieces.map(piece => Int(piece.at)) == [1000, middle]
}

test "a piece has to clear the near end before the next can enter" {
  var stretch = Stretch(1000, [0])
  stretch.put(blue)
  stretch.slide(99, 1000, 1000)
  expect not stretch.has_room_for(blue)
  stretch.slide(1, 1000, 1000)
  expect stretch.has_room_for(blue)
  expect not stretch.has_room_for(Run { ..red, count: 3 })
}

test "the hopper gathers a run, and stops at a bead of another color" {
  var stretch = queue_of([blue, Run { ..blue, count: 6 }, red])
  for _ in 0..50 {
    _ = stretch.gather()
    stretch.slide(20, 1000, 1000)
  }

  expect stretch.hopper == Run { ..blue, count: 7 }
  expect stretch.arrival() == red
  stretch.draw_off(Run { ..blue, count: 6 })
  expect stretch.hopper == blue
  stretch.draw_off(blue)
  expect stretch.hopper is none
}
