import ./levels { Level }

test "every garden has beds and woods, and none of them hides a track or a loom" {
  garden = each(Level.all).garden()
  expect beds(garden).size >= 3 and woods(garden).size >= 40
  for bed in beds(garden) + woods(garden) {
    expect garden.lines.all(line => line.path.distance_to(bed.at) > bed.radius + 3)
    is_beside_looms =
      bed.at.x + bed.radius > garden.size.x - 20 and bed.at.x - bed.radius < garden.size.x - 0.01
    expect not (is_beside_looms and 1 < bed.at.y < garden.size.y - 1)
  }
}
