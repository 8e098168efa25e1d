// The numerals on a token, as pen strokes. Each is 1.0 high and about 0.6 wide, around the origin.
import math { tau }
import shading { Vec2, direction, modulo, vec2 }
import ../garden/path { distance_to_segment }

// The distance to the nearest stroke of a number that has one or two digits.
pub fn distance_to_number(at: Vec2, number: u32) -> F32 {
  (digit, shift): (u32, F32) = if number < 10 {
    (number, 0)
  } else if at.x < 0 {
    (number / 10, -0.43)
  } else {
    (number % 10, 0.43)
  }

  distance_to_digit(at - vec2(shift, 0), digit)
}

fn distance_to_digit(at: Vec2, digit: u32) -> F32 {
  match digit {
    0 => (vec2(at.x, max(at.y.abs() - 0.22, 0)).length() - 0.28).abs()
    1 => bent(at, vec2(-0.18, -0.32), vec2(0.07, -0.5), vec2(0.07, 0.5))
    2 => min(
      arc(at - vec2(0, -0.23), 0.27, 195, 400),
      bent(at, vec2(0.21, -0.06), vec2(-0.28, 0.5), vec2(0.3, 0.5)),
    )
    3 => min(arc(at - vec2(0, -0.27), 0.23, 205, 450), arc(at - vec2(0, 0.23), 0.27, 255, 515))
    4 => min(
      bent(at, vec2(0.15, 0.5), vec2(0.15, -0.5), vec2(-0.32, 0.22)),
      distance_to_segment(at, vec2(-0.32, 0.22), vec2(0.33, 0.22)),
    )
    5 => min(
      bent(at, vec2(0.25, -0.5), vec2(-0.19, -0.5), vec2(-0.23, -0.04)),
      arc(at - vec2(-0.02, 0.19), 0.31, 228, 505),
    )
    6 => six(at)
    7 => bent(at, vec2(-0.3, -0.5), vec2(0.3, -0.5), vec2(-0.1, 0.5))
    8 => min(arc(at - vec2(0, -0.27), 0.23, 0, 360), arc(at - vec2(0, 0.23), 0.27, 0, 360))
    else => six(-at)
  }
}

fn six(at: Vec2) -> F32 {
  min(
    arc(at - vec2(0, 0.21), 0.29, 0, 360),
    distance_to_segment(at, vec2(-0.24, 0.05), vec2(0.12, -0.5)),
  )
}

fn bent(at: Vec2, start: Vec2, corner: Vec2, end: Vec2) -> F32 {
  min(distance_to_segment(at, start, corner), distance_to_segment(at, corner, end))
}

// Part of a circle, clockwise between two angles in degrees, where 0 is to the right.
fn arc(at: Vec2, radius: F32, from: F32, to: F32) -> F32 {
  if modulo(at.y.atan2(at.x) * 360 / tau - from, 360) <= to - from {
    return (at.length() - radius).abs()
  }

  min(
    (at - direction(from * tau / 360) * radius).length(),
    (at - direction(to * tau / 360) * radius).length(),
  )
}
