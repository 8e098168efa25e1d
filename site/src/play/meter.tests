test "the rate follows the last twenty seconds, and forgets what came before" {
  var meter = Meter()
  expect meter.beads_a_minute() == 0
  for second in 1..=40 { meter.record(second * 2) }
  expect meter.beads_a_minute() == 120
  for _ in 0..5 { meter.record(80) }
  expect meter.beads_a_minute() == 90
  for _ in 0..15 { meter.record(80) }
  expect meter.beads_a_minute() == 0
}
