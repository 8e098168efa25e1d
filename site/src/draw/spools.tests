// These run the shaders' own code on the CPU, so that they can try many angles.
import ../rules/beads { max_ribbons }
import ./looms { Loom }

// Which points near a figure's middle are on its boss, and not on the dark around that.
fn boss_of<F: Figure>(figure: F) -> List<Bool> {
  List.filled_by(31 * 31, k => {
    at = vec2(F32(k % 31 - 15), F32(k / 31 - 15)) * 0.053
    figure.color_at(at, 0.0001).r > 0.05
  })
}

test "however far a spool has turned, its middle stands just as the one on its loom does" {
  (ribbon, is_running) = (u32(each(0..max_ribbons)), each(true, false))
  on_loom = boss_of(Loom {
    at: Vec2.zero(),
    ribbon,
    held: Look.of_hopper(none),
    shuttle: 0,
    is_frame: true,
  })

  expect 250 < on_loom.count(is_on => is_on) < 500
  for step in 0..24 {
    expect boss_of(Wheel { at: Vec2.zero(), turned: F32(step) * 0.27, ribbon, is_running })
      == on_loom
  }
}

test "a spool's rim still turns, and its middle goes dull while it's stopped" {
  wheel = Wheel { at: Vec2.zero(), turned: 0, ribbon: 1, is_running: true }
  stud = direction(tau / 24) * (spool_radius - 0.25)
  expect wheel.color_at(stud, 0.01).g
    > Wheel { ..wheel, turned: tau / 24 }.color_at(stud, 0.01).g + 0.2

  bright = wheel.color_at(Vec2.zero(), 0.01)
  dull = Wheel { ..wheel, is_running: false }.color_at(Vec2.zero(), 0.01)
  expect bright.r > bright.b + 0.5 and dull.r < 0.2 and dull.r < dull.b + 0.05
}
