// Finds the places in a garden where something can be planted without hiding the tracks.
import shading { Vec2, vec2 }
import ./gardens { Garden }
import ./river

// The spools stand within this much of the left edge, and the looms of the right.
const spools_width: F32 = 7
const looms_width: F32 = 20

const least_radius: F32 = 1.8
const greatest_radius: F32 = 4.4

pub data Bed { at: Vec2, radius: F32 }

// Beds of moss in the gaps between the lines, from the largest to the smallest.
pub fn beds(garden: Garden) -> List<Bed> {
  var candidates = List<Bed>()
  for x in 0..garden.size.x.to_int_clamped(0, 1000) {
    for y in 2..garden.size.y.to_int_clamped(0, 1000) - 1 {
      at = vec2(F32(x), F32(y))
      candidates.push(Bed { at, radius: room_at(garden, at) })
    }
  }

  var chosen = List<Bed>()
  for bed in candidates.filter(bed => bed.radius >= least_radius).sorted_by(bed => -bed.radius) {
    radius = min(bed.radius, greatest_radius)
    if chosen.all(other => (other.at - bed.at).length() > other.radius + radius + 7.5) {
      chosen.push(Bed { ..bed, radius })
    }
  }

  chosen
}

// How far something here could spread before it touched a machine, a press's room or the water.
pub fn room_at(garden: Garden, at: Vec2) -> F32 {
  beside_machines = min(at.x - spools_width, garden.size.x - looms_width - at.x) - 1.5
  above_or_below = max(-at.y, at.y - garden.size.y)
  beyond_the_ends = max(-at.x, at.x - garden.size.x)
  var room = min(
    max(beside_machines, max(above_or_below, beyond_the_ends)),
    river.distance_to_water(garden.rivers, at) + 0.5,
  )
  for line in garden.lines { room = min(room, line.path.distance_to(at) - 3.2) }
  room
}

// Trees all round the garden, on a grid that's shaken so that it doesn't show.
pub fn woods(garden: Garden) -> List<Bed> {
  var trees = List<Bed>()
  for column in -3..(garden.size.x / 8).to_int_clamped(0, 100) + 4 {
    for row in -4..(garden.size.y / 8).to_int_clamped(0, 100) + 5 {
      seed = column * 301 + row * 3
      at = (
        vec2(F32(column), F32(row)) + vec2(shading.random(seed), shading.random(seed + 1)) * 0.8
      ) * 8
      is_outside = not (-2 < at.x < garden.size.x + 2 and -1 < at.y < garden.size.y + 1)
      radius = min(room_at(garden, at), 3.4 + shading.random(seed + 2) * 2)
      if is_outside and radius > 2 { trees.push(Bed { at, radius }) }
    }
  }

  trees
}
