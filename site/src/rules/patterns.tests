test "the first ribbon is seven blue, then three red, over and over" {
  pattern = Motif.seven_and_three.pattern()
  expect List.filled_by(20, k => k).filter(k => color_of(pattern, k) == :red)
    == [7, 8, 9, 17, 18, 19]
  expect pattern.count(color => color == :blue) == 7
}

test "a picture is read down its columns" {
  pattern = Motif.hearts.pattern()
  expect pattern.size == 13 * cloth_width
  expect pattern[11..22].map(color => color == :red).find(true) == 3
  expect pattern[11..22].count(color => color == :red) == 3
}

test "long runs fold small, and checks don't fold at all" {
  expect folded_percent(Motif.seven_and_three.pattern()) == 44
  expect folded_percent(Motif.awning.pattern()) == 16
  expect folded_percent(Motif.checks.pattern()) == 100
  expect folded_percent([:red, :red, :blue, :blue]) == 100
  expect folded_percent([:red, :red, :blue, :red, :red]) == 64
  expect folded_percent([:red]) == 2
}

test "folding never makes a ribbon longer" (pattern: Pattern) {
  expect 0 < folded_percent(pattern) <= 100
}

test "every motif has a pattern" { expect each(Motif.all).pattern().size >= 2 }

test "a pattern that's laid out as cloth is still the same ribbon" (pattern: Pattern, bead: u16) {
  expect as_cloth(pattern).size % cloth_width == 0
  expect color_of(as_cloth(pattern), bead) == color_of(pattern, bead)
}

test "two runs fold to the length of their tokens, or stay loose" {
  lengths = [(1, 100), (2, 200), (3, 220), (9, 220), (10, 280), (99, 280), (100, 380), (102, 500)]
  for (blues, blue_track) in lengths {
    for (reds, red_track) in lengths {
      pattern = stripes([(:blue, blues), (:red, reds)])
      expect folded_percent(pattern) == (blue_track + red_track) / (blues + reds)
    }
  }
}
