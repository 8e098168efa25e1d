// A number as it would look on a very coarse screen.
fn printed(number: u32) -> List<Text> {
  List.filled_by(7, row => {
    List
      .filled_by(11, column => {
        at = vec2(F32(column - 5), F32(row - 3)) / 6
        if distance_to_number(at, number) < 0.1 { "#" } else { "." }
      })
      .join("")
  })
}

test "no two counts look alike" {
  expect Set.of(List.filled_by(99, k => printed(u32(k + 1)))).size == 99
}

test "the tens are on the left, and the numerals are the right way up" {
  expect printed(17).join("\n") == """
    ..##..####.
    .###.....#.
    ...#....##.
    ...#....#..
    ...#....#..
    ...#...##..
    ...#...#...
    """
}
