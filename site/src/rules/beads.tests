fn blue(count: Count) -> Run { Run { ribbon: 0, color: :blue, count } }

test "a token saying seven blue takes less room than seven blue beads" {
  expect blue(7).length() == 220
  expect 7 * blue(1).length() == 700
}

test "a token grows where its count gains a digit, and nowhere else" {
  expect [1, 3, 9, 10, 11, 99].map(count => blue(count).length()) == [100, 220, 220, 280, 280, 280]
}

test "a pair isn't worth a token, but three beads are" {
  expect not blue(2).is_compact()
  expect blue(3).is_compact()
}

test "a run goes on only with its own ribbon and color, as far as a token can count" {
  expect blue(7).can_join(blue(1))
  expect blue(98).can_join(blue(1))
  expect not blue(98).can_join(blue(2))
  expect not blue(7).can_join(Run { ribbon: 0, color: :red })
  expect not blue(7).can_join(Run { ribbon: 1, color: :blue })
}
