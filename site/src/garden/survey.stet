// Cuts a garden's lines into the stretches that the mill runs on. Track is narrow wherever it's
// over water, and has sockets wherever there's room for a press.
import shading { Vec2 }
import ../rules/beads { bead_length }
import ../rules/mill { Gauge, Leg }
import ./gardens { Garden }
import ./river

const pace: F32 = 0.25
const bridge_footing: F32 = 0.8
const socket_spacing: F32 = 13

// A socket is at least this far from another line, from a bridge and from the ends of its own line.
const press_room: F32 = 3.4

// Where a stretch lies: from `start` to `end` along one of the garden's lines.
pub data Span { line: Size, start: F32, end: F32, gauge: Gauge, has_socket: Bool = false }

// `spans` is in the mill's order, from the looms back to the spools.
pub type Survey { pub readonly garden: Garden, pub readonly spans: List<Span> }

pub fn Survey.of(garden: Garden) -> Survey {
  var spans = List<Span>()
  for line in 0..garden.lines.size {
    for span in split_at_banks(garden, line) { spans.append(split_at_sockets(garden, span)) }
  }

  Survey { garden, spans: spans.reversed() }
}

pub fn Survey.legs(self) -> List<Leg> {
  @spans.map(span => Leg {
    length: ((span.end - span.start) * bead_length).round().to_int_clamped(1, 1_000_000),
    carries: @garden.lines[span.line].carries,
    gauge: span.gauge,
    has_socket: span.has_socket,
  })
}

// The place that's `distance` beads along a stretch.
pub fn Survey.point_on(self, index: Size, distance: F32) -> Vec2 {
  @garden.lines[@spans[index].line].path.point_at(@spans[index].start + distance)
}

// Where a stretch's far end is.
pub fn Survey.joint_at(self, index: Size) -> Vec2 {
  @garden.lines[@spans[index].line].path.point_at(@spans[index].end)
}

pub fn Survey.heading_at_joint(self, index: Size) -> Vec2 {
  @garden.lines[@spans[index].line].path.heading_at(@spans[index].end)
}

// The stretches that end in a socket, from the spools to the looms.
pub fn Survey.sockets(self) -> List<Size> {
  List
    .filled_by(@spans.size, index => Size(index))
    .filter(index => @spans[index].has_socket)
    .reversed()
}

pub fn Survey.nearest_socket(self, at: Vec2) -> Size? {
  @sockets().min_by(index => (@joint_at(index) - at).length())
}

fn split_at_banks(garden: Garden, line: Size) -> List<Span> {
  path = garden.lines[line].path
  var spans = List<Span>(), span = Span { line, start: 0, end: path.length(), gauge: :wide }
  var distance = pace
  while distance < path.length() {
    is_wet = river.distance_to_water(garden.rivers, path.point_at(distance)) < bridge_footing
    gauge = if is_wet { Gauge.narrow } else { Gauge.wide }
    if gauge != span.gauge {
      spans.push(Span { ..span, end: distance })
      span = Span { ..span, start: distance, gauge }
    }

    distance += pace
  }

  spans + [span]
}

fn split_at_sockets(garden: Garden, span: Span) -> List<Span> {
  var spans = List<Span>(), start = span.start
  for (from, to) in clearings(garden, span) {
    count = 1 + ((to - from) / socket_spacing).to_int_clamped(0, 100)
    for k in 0..count {
      end = from + (to - from) * (F32(k) + 0.5) / F32(count)
      spans.push(Span { ..span, start, end, has_socket: true })
      start = end
    }
  }

  spans + [Span { ..span, start }]
}

// The parts of a span where a press would fit, each from one distance to another.
fn clearings(garden: Garden, span: Span) -> List<(F32, F32)> {
  var found = List<(F32, F32)>(), was_clear = false, distance = span.start + press_room
  while span.gauge == :wide and distance <= span.end - press_room {
    at = garden.lines[span.line].path.point_at(distance)
    is_clear = garden.lines.count(line => line.path.distance_to(at) < press_room) == 1
    if is_clear and not was_clear { found.push((distance, distance)) }
    if is_clear { found[found.size - 1].1 = distance }
    was_clear = is_clear
    distance += pace
  }

  found
}
