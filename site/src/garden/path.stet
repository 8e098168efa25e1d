// The curve that a line of track follows. Places in a garden are measured in beads, with y down.
import shading { Vec2 }

// A corner starts to turn this far before its point.
const corner_reach: F32 = 3.5
const steps_in_a_corner = 8

// `distances[k]` is how far along the path `points[k]` is.
pub type Path { pub readonly points: List<Vec2>, pub readonly distances: List<F32> }
  where points.size >= 2 and distances.size == points.size

// A path from the first of these points to the last, which rounds off those in between.
pub fn Path.through(corners: [Vec2]) -> Path {
  var points: List<Vec2> = [corners[0]]
  for k in 1..corners.size - 1 {
    (back, ahead) = (corners[k - 1] - corners[k], corners[k + 1] - corners[k])
    reach = min(corner_reach, min(back.length(), ahead.length()) * 0.45)
    start = corners[k] + back.normalize_or_zero() * reach
    end = corners[k] + ahead.normalize_or_zero() * reach
    for step in 0..=steps_in_a_corner {
      t = F32(step) / F32(steps_in_a_corner)
      points.push(start.mix(corners[k], t).mix(corners[k].mix(end, t), t))
    }
  }

  points.push(corners[corners.size - 1])
  var distances: List<F32> = [0]
  for k in 1..points.size {
    distances.push(distances[k - 1] + (points[k] - points[k - 1]).length())
  }

  Path { points, distances }
}

pub fn Path.length(self) -> F32 { @distances[@distances.size - 1] }

// Beyond either end, the path goes straight on.
pub fn Path.point_at(self, distance: F32) -> Vec2 {
  k = @distances.partition_point(mark => mark <= distance).clamp(1, @points.size - 1)
  t = (distance - @distances[k - 1]) / (@distances[k] - @distances[k - 1])
  @points[k - 1].mix(@points[k], t)
}

pub fn Path.heading_at(self, distance: F32) -> Vec2 {
  (@point_at(distance + 0.3) - @point_at(distance - 0.3)).normalize_or_zero()
}

pub fn Path.distance_to(self, at: Vec2) -> F32 {
  var nearest = (at - @points[0]).length()
  for k in 1..@points.size {
    nearest = min(nearest, distance_to_segment(at, @points[k - 1], @points[k]))
  }

  nearest
}

pub fn distance_to_segment(at: Vec2, start: Vec2, end: Vec2) -> F32 {
  along = shading.saturate((at - start).dot(end - start) / (end - start).length_squared())
  (at - start.mix(end, along)).length()
}
