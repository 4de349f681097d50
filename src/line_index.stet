// Finds the lines near a position, without looking at every line.
import vectors { Vec2, vec2 }
import ./polyline { Polyline }

// A place on a line, which is named by its position in the list that was indexed.
pub data Spot { line: Size, station: F64 }

// One trip of a line through the circle around a position. A line that leaves the circle and comes
// back makes two.
pub data Pass {
  spot: Spot,  // Where it comes closest.
  gap_m: F64,
}

// The way from a spot on one line to a spot on another, at least one of which is an end.
pub data Gap { from: Spot, to: Spot, width_m: F64 }

data Segment {
  line: Size,
  from: Vec2<F64>,
  to: Vec2<F64>,
  from_station: F64,
  to_station: F64,
  is_last: Bool,
}

data Bounds { low: Vec2<F64>, high: Vec2<F64> }

// A binary tree that's laid out in a list. The middle segment of a range is its root, and the
// bounds at that position cover the whole range.
pub type LineIndex { segments: List<Segment>, bounds: List<Bounds> }

pub fn LineIndex.new(lines: [Polyline]) -> LineIndex {
  var segments = List<Segment>()
  for line, shape in lines { segments.append(segments_of(line, shape)) }
  index_of(segments)
}

// An index of some of the same lines, which keep their numbers.
pub fn LineIndex.only(self, is_kept: fn(Size) -> Bool) -> LineIndex {
  index_of(@segments.filter(segment => is_kept(segment.line)))
}

// The passes that come within `reach_m` of a position, nearest first.
pub fn LineIndex.passes_near(self, position: Vec2<F64>, reach_m: F64) -> List<Pass> {
  var passes = List<Pass>()
  for segment in @segments_in(Bounds.around(position, reach_m)) {
    pass = segment.closest_to(position)
    if pass.gap_m > reach_m { continue }
    began_earlier = segment.from_station > 0.0 and (segment.from - position).length() <= reach_m
    if began_earlier and passes.last() is some(last) and last.spot.line == segment.line {
      if pass.gap_m < last.gap_m { passes[passes.size - 1] = pass }
    } else {
      passes.push(pass)
    }
  }

  passes.sorted_by(pass => pass.gap_m)
}

// The spot is where one of the passes near a position comes closest to it.
pub spec fn LineIndex.is_near(self, spot: Spot, position: Vec2<F64>, reach_m: F64) -> Bool {
  opaque
  @passes_near(position, reach_m) returns _
    and any pass in @passes_near(position, reach_m) { identical(pass.spot, spot) }
}

// The pairs of spots where a line meets another, or itself. One that's at a vertex may be repeated.
pub fn LineIndex.intersections(self) -> List<(Spot, Spot)> {
  var found = List<(Spot, Spot)>()
  for segment in @segments {
    for other in @segments_in(segment.bounds()) {
      is_later = (other.line, other.from_station) > (segment.line, segment.to_station)
      if is_later and segment.intersection(other) is some(spots) { found.push(spots) }
    }
  }

  found.sorted_by(((a, b)) => (a.line, b.line, a.station))
}

// Where other lines meet this one near a position, as the spot on this line and then the other's.
pub fn LineIndex.crossings_near(
  self,
  line: Size,
  position: Vec2<F64>,
  reach_m: F64,
) -> List<(Spot, Spot)> {
  nearby = @segments_in(Bounds.around(position, reach_m))
  others = nearby.filter(segment => segment.line != line)
  nearby
    .filter(segment => segment.line == line)
    .flat_map(own => others.filter_map(other => own.intersection(other)))
}

// The narrowest gap from a line that isn't in the index to one that is, if any is within reach.
pub fn LineIndex.narrowest_gap(self, line: Size, shape: Polyline, reach_m: F64) -> Gap? {
  var search = GapSearch { reach_m }
  for segment in segments_of(line, shape) { search.visit(segment, @segments, @bounds) }
  search.narrowest
}

// The reach shrinks to each gap that's found, so few segments are visited however many are near.
type GapSearch { reach_m: F64, narrowest: Gap? = none }

fn GapSearch.visit(edit self, own: Segment, segments: [Segment], bounds: [Bounds]) {
  if segments.is_empty() or own.distance_to_tree(bounds) > @reach_m { return }
  middle = segments.size / 2
  for gap in own.gaps_to(segments[middle]) {
    if gap.width_m <= @reach_m { self = GapSearch { reach_m: gap.width_m, narrowest: gap } }
  }

  var halves = [(0, middle), (middle + 1, segments.size)]
  halves.sort_by(((start, end)) => own.distance_to_tree(bounds[start..end]))
  for (start, end) in halves { @visit(own, segments[start..end], bounds[start..end]) }
}

fn segments_of(line: Size, shape: Polyline) -> List<Segment> {
  List.filled_by(shape.positions.size - 1, at => Segment {
    line,
    from: shape.positions[at],
    to: shape.positions[at + 1],
    from_station: shape.stations[at],
    to_station: shape.stations[at + 1],
    is_last: at == shape.positions.size - 2,
  })
}

fn index_of(take segments: List<Segment>) -> LineIndex {
  var bounds = segments.map(segment => segment.bounds())
  arrange(edit segments, edit bounds)
  LineIndex { segments, bounds }
}

fn arrange(edit segments: [Segment], edit bounds: [Bounds]) {
  var whole = (segments.first() else return).bounds()
  for segment in segments { whole = whole.including(segment.bounds()) }

  extent = whole.high - whole.low
  axis = extent.dominant_axis()
  segments.sort_by(segment => (segment.from + segment.to).component(axis))
  middle = segments.size / 2
  bounds[middle] = whole
  arrange(edit segments[..middle], edit bounds[..middle])
  arrange(edit segments[middle + 1..], edit bounds[middle + 1..])
}

// The segments whose bounds overlap an area, in the order that they were drawn.
fn LineIndex.segments_in(self, area: Bounds) -> List<Segment> {
  var found = List<Segment>()
  collect(@segments, @bounds, area, edit found)
  found.sorted_by(segment => (segment.line, segment.from_station))
}

fn collect(segments: [Segment], bounds: [Bounds], area: Bounds, edit found: List<Segment>) {
  middle = segments.size / 2
  if segments.is_empty() or not bounds[middle].overlaps(area) { return }
  if segments[middle].bounds().overlaps(area) { found.push(segments[middle]) }
  collect(segments[..middle], bounds[..middle], area, edit found)
  collect(segments[middle + 1..], bounds[middle + 1..], area, edit found)
}

fn Segment.closest_to(self, position: Vec2<F64>) -> Pass {
  run = @to - @from
  share = ((position - @from).dot(run) / run.length_squared()).clamp(0.0, 1.0)
  Pass { spot: @spot_at(share), gap_m: (@from.mix(@to, share) - position).length() }
}

fn Segment.gaps_to(self, other: Segment) -> List<Gap> {
  back = other.gaps_from_ends(self).map(gap => Gap { ..gap, from: gap.to, to: gap.from })
  @gaps_from_ends(other) + back
}

// The gaps to another segment from those of this one's ends that are also its line's.
fn Segment.gaps_from_ends(self, other: Segment) -> List<Gap> {
  var gaps = List<Gap>()
  for (is_end, share, position) in [(@from_station == 0.0, 0.0, @from), (@is_last, 1.0, @to)] {
    if not is_end { continue }
    pass = other.closest_to(position)
    gaps.push(Gap { from: @spot_at(share), to: pass.spot, width_m: pass.gap_m })
  }

  gaps
}

// No segment of the tree that has these bounds is nearer than this.
fn Segment.distance_to_tree(self, bounds: [Bounds]) -> F64 {
  whole = bounds.get(bounds.size / 2) else return F64.infinity()
  own = @bounds()
  (whole.low - own.high).max(own.low - whole.high).max(vec2(0.0, 0.0)).length()
}

fn Segment.intersection(self, other: Segment) -> (Spot, Spot)? {
  (run, other_run, offset) = (@to - @from, other.to - other.from, other.from - @from)
  turn = run.cross(other_run)
  if turn == 0.0 { return none }
  (share, other_share) = (offset.cross(other_run) / turn, offset.cross(run) / turn)
  if not (0.0 <= share <= 1.0 and 0.0 <= other_share <= 1.0) { return none }
  (@spot_at(share), other.spot_at(other_share))
}

fn Segment.spot_at(self, share: F64) -> Spot {
  Spot { line: @line, station: @from_station * (1.0 - share) + @to_station * share }
}

fn Segment.bounds(self) -> Bounds { Bounds { low: @from.min(@to), high: @from.max(@to) } }

fn Bounds.around(position: Vec2<F64>, reach_m: F64) -> Bounds {
  margin = vec2(reach_m, reach_m)
  Bounds { low: position - margin, high: position + margin }
}

fn Bounds.including(self, other: Bounds) -> Bounds {
  Bounds { low: @low.min(other.low), high: @high.max(other.high) }
}

fn Bounds.overlaps(self, other: Bounds) -> Bool {
  @low.x <= other.high.x
    and other.low.x <= @high.x
    and @low.y <= other.high.y
    and other.low.y <= @high.y
}
