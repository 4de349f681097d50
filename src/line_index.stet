// Finds the lines near a position, without looking at every line.
import vectors { Vec2, vec2 }
import ./polyline { Polyline }

// A place on a line, which is named by its position in the list that was indexed.
pub data Spot { line: Size, station: F64 }

// One trip of a line through the circle around a position. A line that leaves the circle and comes
// back makes two.
pub data Pass {
  spot: Spot,  // Where it comes closest.
  gap_m: F64,
}

data Segment { line: Size, from: Vec2<F64>, to: Vec2<F64>, from_station: F64, to_station: F64 }
data Bounds { low: Vec2<F64>, high: Vec2<F64> }

// A binary tree that's laid out in a list. The middle segment of a range is its root, and the
// bounds at that position cover the whole range.
pub type LineIndex { segments: List<Segment>, bounds: List<Bounds> }

pub fn LineIndex.new(lines: [Polyline]) -> LineIndex {
  var segments = List<Segment>()
  for line, shape in lines {
    for at in 1..shape.vertices.size {
      segments.push(Segment {
        line,
        from: shape.vertices[at - 1].position,
        to: shape.vertices[at].position,
        from_station: shape.stations[at - 1],
        to_station: shape.stations[at],
      })
    }
  }

  var bounds = segments.map(segment => segment.bounds())
  arrange(edit segments, edit bounds)
  LineIndex { segments, bounds }
}

// The passes that come within `reach_m` of a position, nearest first.
pub fn LineIndex.passes_near(self, position: Vec2<F64>, reach_m: F64) -> List<Pass> {
  var passes = List<Pass>()
  for segment in @segments_in(Bounds.around(position, reach_m)) {
    pass = segment.closest_to(position)
    if pass.gap_m > reach_m { continue }
    began_earlier = segment.from_station > 0.0 and (segment.from - position).length() <= reach_m
    if began_earlier and passes.last() is some(last) and last.spot.line == segment.line {
      if pass.gap_m < last.gap_m { passes[passes.size - 1] = pass }
    } else {
      passes.push(pass)
    }
  }

  passes.sorted_by(pass => pass.gap_m)
}

// The spot is where one of the passes near a position comes closest to it.
pub spec fn LineIndex.is_near(self, spot: Spot, position: Vec2<F64>, reach_m: F64) -> Bool {
  opaque
  @passes_near(position, reach_m) returns _
    and any pass in @passes_near(position, reach_m) { identical(pass.spot, spot) }
}

// The pairs of spots where a line meets another, or itself. One that's at a vertex may be repeated.
pub fn LineIndex.intersections(self) -> List<(Spot, Spot)> {
  var found = List<(Spot, Spot)>()
  for segment in @segments {
    for other in @segments_in(segment.bounds()) {
      is_later = (other.line, other.from_station) > (segment.line, segment.to_station)
      if is_later and segment.intersection(other) is some(spots) { found.push(spots) }
    }
  }

  found.sorted_by(((a, b)) => (a.line, b.line, a.station))
}

// Where other lines meet this one near a position, as the spot on this line and then the other's.
pub fn LineIndex.crossings_near(
  self,
  line: Size,
  position: Vec2<F64>,
  reach_m: F64,
) -> List<(Spot, Spot)> {
  nearby = @segments_in(Bounds.around(position, reach_m))
  others = nearby.filter(segment => segment.line != line)
  nearby
    .filter(segment => segment.line == line)
    .flat_map(own => others.filter_map(other => own.intersection(other)))
}

fn arrange(edit segments: [Segment], edit bounds: [Bounds]) {
  var whole = (segments.first() else return).bounds()
  for segment in segments { whole = whole.including(segment.bounds()) }

  extent = whole.high - whole.low
  axis = extent.dominant_axis()
  segments.sort_by(segment => (segment.from + segment.to).component(axis))
  middle = segments.size / 2
  bounds[middle] = whole
  arrange(edit segments[..middle], edit bounds[..middle])
  arrange(edit segments[middle + 1..], edit bounds[middle + 1..])
}

// The segments whose bounds overlap an area, in the order that they were drawn.
fn LineIndex.segments_in(self, area: Bounds) -> List<Segment> {
  var found = List<Segment>()
  collect(@segments, @bounds, area, edit found)
  found.sorted_by(segment => (segment.line, segment.from_station))
}

fn collect(segments: [Segment], bounds: [Bounds], area: Bounds, edit found: List<Segment>) {
  middle = segments.size / 2
  if segments.is_empty() or not bounds[middle].overlaps(area) { return }
  if segments[middle].bounds().overlaps(area) { found.push(segments[middle]) }
  collect(segments[..middle], bounds[..middle], area, edit found)
  collect(segments[middle + 1..], bounds[middle + 1..], area, edit found)
}

fn Segment.closest_to(self, position: Vec2<F64>) -> Pass {
  run = @to - @from
  share = ((position - @from).dot(run) / run.length_squared()).clamp(0.0, 1.0)
  Pass { spot: @spot_at(share), gap_m: (@from.mix(@to, share) - position).length() }
}

fn Segment.intersection(self, other: Segment) -> (Spot, Spot)? {
  (run, other_run, offset) = (@to - @from, other.to - other.from, other.from - @from)
  turn = run.cross(other_run)
  if turn == 0.0 { return none }
  (share, other_share) = (offset.cross(other_run) / turn, offset.cross(run) / turn)
  if not (0.0 <= share <= 1.0 and 0.0 <= other_share <= 1.0) { return none }
  (@spot_at(share), other.spot_at(other_share))
}

fn Segment.spot_at(self, share: F64) -> Spot {
  Spot { line: @line, station: @from_station * (1.0 - share) + @to_station * share }
}

fn Segment.bounds(self) -> Bounds { Bounds { low: @from.min(@to), high: @from.max(@to) } }

fn Bounds.around(position: Vec2<F64>, reach_m: F64) -> Bounds {
  margin = vec2(reach_m, reach_m)
  Bounds { low: position - margin, high: position + margin }
}

fn Bounds.including(self, other: Bounds) -> Bounds {
  Bounds { low: @low.min(other.low), high: @high.max(other.high) }
}

fn Bounds.overlaps(self, other: Bounds) -> Bool {
  @low.x <= other.high.x
    and other.low.x <= @high.x
    and @low.y <= other.high.y
    and other.low.y <= @high.y
}
