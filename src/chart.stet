// The map together with the joints that have been made on it, and the questions about distance
// that repairing it and checking it both ask.
import vectors { Vec2 }
import ./finding { Finding, Outcome }
import ./joints { Joints }
import ./line_index { LineIndex, Pass, Spot }
import ./polyline { Polyline, touching_m }
import ./survey { Survey }

// A way along the pipes is short if it's within this many snap distances.
const detour_limit = 4.0

pub type Chart {
  pub readonly survey: read Survey,
  pub readonly index: LineIndex,
  pub readonly snap_m: F64,
  pub joints: Joints,
}

// Starts with no line joined to another.
pub fn Chart.new(survey: Survey, snap_m: F64) -> Chart {
  claim result.is_of(survey, snap_m) and result.joints.fittings.is_empty()

  joints = Joints(survey.lines.map(line => line.shape.length()))
  Chart { survey, index: survey.index(), snap_m, joints }
}

// The index and the joints are those of this survey's lines.
pub spec fn Chart.is_of(self, survey: Survey, snap_m: F64) -> Bool {
  identical(@survey, survey)
    and identical(@index, survey.index())
    and identical(@snap_m, snap_m)
    and identical(@joints.lengths, survey.lines.map(line => line.shape.length()))
}

// How long a short way may be.
pub fn Chart.detour_m(self) -> F64 { detour_limit * @snap_m }

// Whether the pipes, as they're joined so far, lead from one spot to the other by a short way.
pub fn Chart.has_short_way(self, a: Spot, b: Spot) -> Bool { @joints.is_within(a, b, @detour_m()) }

// The passes within the snap distance of a position, nearest first.
pub fn Chart.passes_near(self, position: Vec2<F64>) -> List<Pass> {
  @index.passes_near(position, @snap_m)
}

pub fn Chart.shape(self, line: Size) -> read Polyline { @survey.lines[line].shape }

pub fn Chart.position(self, spot: Spot) -> Vec2<F64> { @shape(spot.line).position_at(spot.station) }

pub fn Chart.gap(self, a: Spot, b: Spot) -> F64 { (@position(a) - @position(b)).length() }

// Names one end of a line, in a Set or a Map.
pub data EndKey { line: Size, is_start: Bool }

pub fn key_of(end: Spot) -> EndKey { EndKey { line: end.line, is_start: end.station == 0.0 } }

pub fn Chart.all_ends(self) -> List<Spot> {
  var ends = List<Spot>()
  for line in 0..@survey.lines.size { ends.extend(@line_ends(line)) }
  ends
}

pub fn Chart.is_end(self, spot: Spot) -> Bool {
  @line_ends(spot.line).any(end => (end.station - spot.station).abs() <= touching_m)
}

pub fn Chart.is_loose(self, end: Spot) -> Bool { @joints.at(end).is_loose_end() }

// The end at which a pass stops, if that's within reach of the position.
pub fn Chart.end_near(self, pass: Pass, position: Vec2<F64>) -> Spot? {
  ends = @line_ends(pass.spot.line)
  end = try ends.min_by(each_end => (each_end.station - pass.spot.station).abs())
  is_same_pass = (end.station - pass.spot.station).abs() <= @detour_m()
  if is_same_pass and (@position(end) - position).length() <= @snap_m { end } else { none }
}

// A finding about two spots, which is placed at the first. It names their lines, then these points.
pub fn Chart.finding(self, outcome: Outcome, a: Spot, b: Spot, points: [Text] = []) -> Finding {
  features = [a, b].map(spot => @survey.lines[spot.line].label()) + points
  Finding { outcome, position: @position(a), features, gap_m: @gap(a, b) }
}

fn Chart.line_ends(self, line: Size) -> [Spot; 2] {
  [Spot { line, station: 0.0 }, Spot { line, station: @shape(line).length() }]
}
