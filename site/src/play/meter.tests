test "the rate just now follows the last twenty seconds, and forgets what came before" {
  var meter = Meter()
  expect meter.rate_just_now() == 0
  for second in 1..=40 { meter.record(second * 2) }
  expect meter.rate_just_now() == 120
  for _ in 0..5 { meter.record(80) }
  expect meter.rate_just_now() == 90
  for _ in 0..15 { meter.record(80) }
  expect meter.rate_just_now() == 0
}

test "a burst counts once toward the minute, for just sixty seconds" {
  var meter = Meter()
  for _ in 0..100 { meter.record(0) }
  for _ in 0..60 {
    meter.record(7)
    expect meter.beads_a_minute() == 7
  }

  meter.record(7)
  expect meter.beads_a_minute() == 0
}
