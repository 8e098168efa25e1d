// The rivers, which run down a garden. The surveyor and the shaders share these formulas, so that a
// bridge is just where the water is drawn.
import shading { Vec2, cos, sin }

pub data River { x: F32, half_width: F32, phase: F32 = 0 }

pub fn River.middle_at(self, y: F32) -> F32 { @x + sin(y * 0.14 + @phase) * 2.2 }

pub fn River.half_width_at(self, y: F32) -> F32 {
  @half_width * (1 + 0.16 * cos(y * 0.21 + @phase * 3))
}

// About how far a place is from the nearest water. It's negative in a river.
pub fn distance_to_water(rivers: [River], at: Vec2) -> F32 {
  var nearest: F32 = 1000
  for river in rivers {
    nearest = min(nearest, (at.x - river.middle_at(at.y)).abs() - river.half_width_at(at.y))
  }

  nearest
}
