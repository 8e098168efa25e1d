// Cuts a garden's lines into the stretches that the mill runs on. Track is narrow wherever it's
// over water, and has sockets wherever there's room for a press.
import math { tau }
import shading { Vec2, direction }
import ../rules/beads { RibbonId, bead_length }
import ../rules/joint { Gauge, Leg }
import ../rules/mill { Setting }
import ./gardens { Garden }
import ./river

const pace: F32 = 0.25
const bridge_footing: F32 = 0.8
const socket_spacing: F32 = 13

// A socket is at least this far from another line, from a bridge and from the ends of its own line.
const press_room: F32 = 3.4

// A merge's sign stands this far from its middle.
const sign_reach: F32 = 3.9
pub const sign_radius: F32 = 1.5

// Where a stretch lies: from `start` to `end` along one of the garden's lines.
pub data Span { line: Size, start: F32, end: F32, gauge: Gauge, has_socket: Bool = false }

// `tracks` are the stretches that end at a merge, in the order of their topmost spools, and
// `onward` is the one that leaves it. `sign_at` is the place for the sign that shows its setting.
pub data Merge { at: Vec2, sign_at: Vec2, tracks: List<Size>, onward: Size }

// `spans` is in the mill's order, from the looms back to the spools, and `merges` is the other way.
pub type Survey {
  pub readonly garden: Garden,
  pub readonly spans: List<Span>,
  pub readonly merges: List<Merge> = [],
}

pub fn Survey.of(garden: Garden) -> Survey {
  var spans = List<Span>()
  for line in 0..garden.lines.size {
    for span in split_at_banks(garden, line) { spans.append(split_at_sockets(garden, span)) }
  }

  var survey = Survey { garden, spans: spans.reversed() }
  for onward in reverse 0..spans.size {
    if survey.merge_into(onward) is some(found) { survey.merges.push(found) }
  }

  survey
}

pub fn Survey.legs(self) -> List<Leg> {
  @spans.map(span => Leg {
    length: ((span.end - span.start) * bead_length).round().to_int_clamped(1, 1_000_000),
    carries: @garden.lines[span.line].carries,
    gauge: span.gauge,
    has_socket: span.has_socket,
  })
}

// The place that's `distance` beads along a stretch.
pub fn Survey.point_on(self, index: Size, distance: F32) -> Vec2 {
  @garden.lines[@spans[index].line].path.point_at(@spans[index].start + distance)
}

// Where a stretch's far end is.
pub fn Survey.joint_at(self, index: Size) -> Vec2 {
  @garden.lines[@spans[index].line].path.point_at(@spans[index].end)
}

pub fn Survey.heading_at_joint(self, index: Size) -> Vec2 {
  @garden.lines[@spans[index].line].path.heading_at(@spans[index].end)
}

// The stretches that end in a socket, from the spools to the looms.
pub fn Survey.sockets(self) -> List<Size> {
  List
    .filled_by(@spans.size, index => Size(index))
    .filter(index => @spans[index].has_socket)
    .reversed()
}

pub fn Survey.nearest_socket(self, at: Vec2) -> Size? {
  @sockets().min_by(index => (@joint_at(index) - at).length())
}

pub fn Survey.nearest_merge(self, at: Vec2) -> Size? {
  List
    .filled_by(@merges.size, merge => Size(merge))
    .min_by(merge => (@merges[merge].at - at).length())
}

pub fn Survey.ribbons_on(self, index: Size) -> read List<RibbonId> {
  @garden.lines[@spans[index].line].carries
}

// Ribbons are numbered from the top spool down.
fn Survey.top_ribbon(self, index: Size) -> RibbonId {
  @ribbons_on(index).min() else panic("a line carries no ribbon")
}

// The settings that a merge can have, in the order that clicks step through them.
pub fn Survey.settings_for(self, merge: Size) -> List<Setting> {
  [Setting.take_turns, :keep_runs]
    + @merges[merge].tracks.map(track => Setting.favor(@top_ribbon(track)))
    + [Setting.even_shares]
}

// The stretch that a merge favors when it has this setting.
pub fn Survey.favored_track(self, merge: Size, setting: Setting) -> Size? {
  :favor(ribbon) = setting else return none
  @merges[merge].tracks.first_where(track => @ribbons_on(track).has(ribbon))
}

fn Survey.merge_into(self, onward: Size) -> Merge? {
  at = @point_on(onward, 0)
  tracks = List
    .filled_by(@spans.size, index => Size(index))
    .filter(index => (@joint_at(index) - at).length() < 0.01)
    .sorted_by(index => @top_ribbon(index))
  if tracks.size < 2 { return none }

  around = List.filled_by(48, k => at + direction(F32(k) * tau / 48) * sign_reach)
  Merge { at, sign_at: try around.max_by(place => @room_for_sign(place)), tracks, onward }
}

// A sign keeps away from the tracks, and farther from the sockets, where a press may stand.
fn Survey.room_for_sign(self, at: Vec2) -> F32 {
  var room = sign_reach
  for line in @garden.lines { room = min(room, line.path.distance_to(at)) }
  for socket in @sockets() { room = min(room, (@joint_at(socket) - at).length() - 2.5) }
  room
}

fn split_at_banks(garden: Garden, line: Size) -> List<Span> {
  path = garden.lines[line].path
  var spans = List<Span>(), span = Span { line, start: 0, end: path.length(), gauge: :wide }
  var distance = pace
  while distance < path.length() {
    is_wet = river.distance_to_water(garden.rivers, path.point_at(distance)) < bridge_footing
    gauge = if is_wet { Gauge.narrow } else { Gauge.wide }
    if gauge != span.gauge {
      spans.push(Span { ..span, end: distance })
      span = Span { ..span, start: distance, gauge }
    }

    distance += pace
  }

  spans + [span]
}

fn split_at_sockets(garden: Garden, span: Span) -> List<Span> {
  var spans = List<Span>(), start = span.start
  for (from, to) in clearings(garden, span) {
    count = 1 + ((to - from) / socket_spacing).to_int_clamped(0, 100)
    for k in 0..count {
      end = from + (to - from) * (F32(k) + 0.5) / F32(count)
      spans.push(Span { ..span, start, end, has_socket: true })
      start = end
    }
  }

  spans + [Span { ..span, start }]
}

// The parts of a span where a press would fit, each from one distance to another.
fn clearings(garden: Garden, span: Span) -> List<(F32, F32)> {
  var found = List<(F32, F32)>(), was_clear = false, distance = span.start + press_room
  while span.gauge == :wide and distance <= span.end - press_room {
    at = garden.lines[span.line].path.point_at(distance)
    is_clear = garden.lines.count(line => line.path.distance_to(at) < press_room) == 1
    if is_clear and not was_clear { found.push((distance, distance)) }
    if is_clear { found[found.size - 1].1 = distance }
    was_clear = is_clear
    distance += pace
  }

  found
}
