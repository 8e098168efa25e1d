test "a garden opens in full daylight, and has one short night in four minutes" {
  expect Sky.at(0).light == white and Sky.at(0).night == 0
  expect Sky.at(150).night == 1 and Sky.at(240).night == 0
  expect 40 < List.filled_by(240, second => Sky.at(F32(second))).count(sky => sky.night > 0.5) < 90
}

test "the light never jumps" {
  for tenth in 0..4800 {
    change = Sky.at(F32(tenth + 1) / 10).light - Sky.at(F32(tenth) / 10).light
    expect change.r.abs() + change.g.abs() + change.b.abs() < 0.04
  }
}
