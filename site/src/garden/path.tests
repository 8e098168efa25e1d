import shading { vec2 }

fn is_near(a: Vec2, b: Vec2) -> Bool { (a - b).length() < 0.01 }

test "a path cuts its corner, and still starts and ends where it's told" {
  path = Path.through([vec2(0, 0), vec2(10, 0), vec2(10, 10)])
  expect 18 < path.length() < 19
  expect is_near(path.point_at(4), vec2(4, 0))
  expect is_near(path.point_at(path.length()), vec2(10, 10))
  expect is_near(path.heading_at(path.length() - 1), vec2(0, 1))
  expect 1 < path.distance_to(vec2(10, 0)) < 1.5
}

test "a path goes straight on beyond its ends" {
  path = Path.through([vec2(0, 0), vec2(10, 0)])
  expect is_near(path.point_at(-2), vec2(-2, 0))
  expect is_near(path.point_at(13), vec2(13, 0))
}
