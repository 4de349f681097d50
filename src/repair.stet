// Decides where the mapped lines are connected, mending near misses.
import vectors { Vec2 }
import ./chart { Chart, EndKey, key_of }
import ./finding { Finding, Outcome }
import ./joints { Joints }
import ./line_index { LineIndex, Pass, Spot }
import ./polyline { touching_m }
import ./survey { Point, Survey }
import ./suspect_places
import ./tiny_loops { crossing_needs_joining, end_needs_joining, is_overlapped }

pub data Repaired { chart: Chart, findings: List<Finding> }

// A line that an end could be joined to.
data Candidate { end: Spot, target: Pass }

type Repairer {
  chart: Chart,
  // For each end that leads to a tap or a tank, the distance to it.
  terminals: Map<EndKey, F64> = Map(),
  capped_ends: Set<EndKey> = Set(),  // Those whose tap or tank sits on the end itself.
  findings: List<Finding> = [],
}
  claim fittings_are_mapped(@chart.joints, @chart.survey.points, @chart.index, @chart.snap_m)

// Each spot where lines were joined by a fitting has one of the map's fittings within reach.
pub spec fn fittings_are_mapped(
  joints: Joints,
  points: [Point],
  index: LineIndex,
  snap_m: F64,
) -> Bool {
  every spot in joints.fittings {
    any point in points {
      point.item is :fitting(_) and index.is_near(spot, point.position, snap_m)
    }
  }
}

pub fn repair(survey: Survey, snap_m: F64) -> Repaired {
  claim result.chart.is_of(survey, snap_m)
  claim fittings_are_mapped(result.chart.joints, survey.points, survey.index(), snap_m)

  var repairer = Repairer { chart: Chart(survey, snap_m) }
  repairer.find_terminals()
  repairer.join_ends()

  // As with ends, all that was drawn exactly is joined before any near miss. Otherwise a gap that
  // one point closed could lead round another's crossing, which would then pass for an overshoot.
  for point in survey.points { repairer.join_crossing_under(point) }
  for point in survey.points { repairer.join_lines_near(point) }

  findings = repairer.findings + suspect_places.findings(repairer.chart)
  Repaired { chart: repairer.chart, findings }
}

fn Repairer.find_terminals(edit self) {
  for point in @chart.survey.points {
    if point.item is not :tap(_) | :tank(_) { continue }
    seat = @chart.passes_near(point.position).first() else continue
    end = @chart.end_near(seat, point.position) else continue
    distance = (@chart.position(end) - point.position).length()
    edit nearest = @terminals.get_or_insert(key_of(end), distance)
    nearest = min(nearest, distance)
    if @chart.is_end(seat.spot) { @capped_ends.add(key_of(end)) }
  }
}

fn Repairer.join_ends(edit self) {
  @join_touching(@candidates(@chart.all_ends(), touching_m))

  // An end that was drawn touching another line isn't a near miss.
  candidates = @candidates(@chart.all_ends().filter(end => @chart.is_loose(end)), @chart.snap_m)
  @join_nearest(candidates)
  @join_clusters(candidates)
}

// The lines within reach of each end, nearest first.
fn Repairer.candidates(self, ends: [Spot], reach_m: F64) -> List<Candidate> {
  var candidates = List<Candidate>()
  for end in ends {
    for target in @chart.index.passes_near(@chart.position(end), reach_m) {
      candidates.push(Candidate { end, target })
    }
  }

  candidates.sort_by(candidate => candidate.target.gap_m)
  candidates
}

// Each end that's drawn on a line is joined right there. One that would land elsewhere has slid
// past the line's own end, and waits its turn as a near miss.
fn Repairer.join_touching(edit self, candidates: [Candidate]) {
  for candidate in candidates {
    (end, target) = (candidate.end, candidate.target)
    if not end_needs_joining(@chart, end, target.spot, target.gap_m) { continue }
    landing = @landing(candidate)
    if (landing.station - target.spot.station).abs() <= touching_m { @connect(end, landing) }
  }
}

// Each loose end goes to the nearest line, unless its own tap or tank is nearer.
fn Repairer.join_nearest(edit self, candidates: [Candidate]) {
  for candidate in candidates {
    is_finished = @terminals.get(key_of(candidate.end)) is some(distance)
      and distance + touching_m < candidate.target.gap_m
    if not @chart.is_loose(candidate.end) or is_finished { continue }
    landing = @landing(candidate)
    if end_needs_joining(@chart, candidate.end, landing, candidate.target.gap_m) {
      @connect(candidate.end, landing)
    }
  }
}

// Where four or more ends are close together, joining each to its nearest may only have paired them
// off. This joins the pairs, except that two stay apart if each was drawn exactly or is plainly one
// pipe.
fn Repairer.join_clusters(edit self, candidates: [Candidate]) {
  var missed = Set<EndKey>()
  for candidate in candidates {
    if not @chart.is_loose(candidate.end) and not @is_plainly_one_pipe(candidate.end) {
      missed.add(key_of(candidate.end))
    }
  }

  for candidate in candidates {
    if not missed.has(key_of(candidate.end)) { continue }
    other = @chart.end_near(candidate.target, @chart.position(candidate.end)) else continue
    joint = @chart.joints.at(candidate.end)
    is_only_misses = joint.sides.is_empty() and joint.ends.all(end => missed.has(key_of(end)))
    is_cluster = (is_only_misses and not @chart.is_loose(other)) or missed.has(key_of(other))
    if is_cluster and not @chart.has_short_way(candidate.end, other) {
      @connect(candidate.end, other)
    }
  }
}

// Whether an end is joined to just one other, which carries on within 60 degrees of straight, and
// the two are less than half as far from each other as from any other line.
fn Repairer.is_plainly_one_pipe(self, end: Spot) -> Bool {
  joint = @chart.joints.at(end)
  [a, b] = joint.ends else return false
  is_straight = @outward(a).dot(@outward(b)) < -0.5
  joint.sides.is_empty() and is_straight and joint.ends.all(own => {
    @chart.index.passes_near(@chart.position(own), 2.0 * @chart.gap(a, b))
      .all(pass => pass.spot.line == a.line or pass.spot.line == b.line)
  })
}

// Where on the target line an end is joined. That's the nearest spot, unless two ends have slid
// past each other. Those are joined end to end, so that a valve between them isn't left on a stub.
fn Repairer.landing(self, candidate: Candidate) -> Spot {
  @end_slid_past(candidate) else candidate.target.spot
}

// The target line's own end, if it and the candidate's end were meant to meet.
fn Repairer.end_slid_past(self, candidate: Candidate) -> Spot? {
  target = candidate.target
  other = try @chart.end_near(target, @chart.position(candidate.end))
  is_free = @chart.is_loose(other) and not @terminals.has(key_of(other))
  if not is_free { return none }

  // Each end has to be nearest to the other's line.
  back = try @nearest_to_join(other)
  if back.spot.line != candidate.end.line { return none }

  // Two lines that end right on each other make a loop, unless they overlap.
  if max(target.gap_m, back.gap_m) <= touching_m {
    return if is_overlapped(@chart, target.spot, other.station) { other } else { none }
  }

  if is_drawn_as_tee(target.gap_m, back.gap_m) { none } else { other }
}

// The nearest line that's within an end's reach and that it still needs joining to.
fn Repairer.nearest_to_join(self, end: Spot) -> Pass? {
  @chart.passes_near(@chart.position(end))
    .first_where(pass => end_needs_joining(@chart, end, pass.spot, pass.gap_m))
}

// Of two ends that are near each other's lines, one touches and the other is plainly farther off.
fn is_drawn_as_tee(gap_m: F64, other_gap_m: F64) -> Bool {
  min(gap_m, other_gap_m) <= touching_m and (gap_m - other_gap_m).abs() > touching_m
}

fn Repairer.connect(edit self, end: Spot, target: Spot) {
  if not @chart.joints.join(end, target) { return }
  if not @chart.is_end(target) {
    @note(:branch_joined, end, target)
  } else if @chart.gap(end, target) > touching_m {
    @note(:ends_joined, end, target)
  }
}

// A fitting joins the lines that are drawn right through it, even if that makes a tiny loop.
fn Repairer.join_crossing_under(edit self, point: Point) {
  proved require any mapped in @chart.survey.points { identical(mapped, point) }

  if point.item is not :fitting(_) { return }
  seat = (@chart.passes_near(point.position).first() else return).spot
  for pass in @chart.index.passes_near(point.position, touching_m) {
    if not crossing_needs_joining(@chart, seat, pass.spot) { continue }
    @chart.joints.join_by_fitting(pass.spot, seat)
    @note(:joined_at_point, seat, pass.spot, [point.label()])
  }
}

// A point sits on the nearest line that it can, and some kinds join others in their reach to it.
// These are near misses, so none is joined if that would make a tiny loop.
fn Repairer.join_lines_near(edit self, point: Point) {
  proved require any mapped in @chart.survey.points { identical(mapped, point) }

  passes = @chart.passes_near(point.position)
  if passes.is_empty() {
    @findings.push(Finding.at_point(:stray_point, point))
    return
  }

  own = passes.first_where(pass => point.can_sit_on(@chart.survey.lines[pass.spot.line]))
    else return
  seat = own.spot
  for pass in passes {
    if @chart.has_short_way(seat, pass.spot) { continue }
    did_join = match point.item {
      :fitting(_) => {
        @chart.joints.join_by_fitting(pass.spot, seat)
        true
      }
      :tank(_) =>
        @chart.end_near(pass, point.position) is some(end) and @chart.joints.join(end, seat)
      :device(_, _) => @can_bridge(seat, pass.spot) and @chart.joints.join(pass.spot, seat)
      :tap(_) => false
    }

    if did_join { @note(:joined_at_point, seat, pass.spot, [point.label()]) }
  }
}

// The mapper may have stopped short of a valve or a pump on both sides. But one that leads to its
// pipe's own tap or tank has nothing to do with a line that runs by.
fn Repairer.can_bridge(self, seat: Spot, target: Spot) -> Bool {
  if not @chart.is_loose(seat) { return false }
  end = @chart.joints.at(seat).ends[0]
  @chart.is_loose(target) or not @capped_ends.has(key_of(end))
}

fn Repairer.note(edit self, outcome: Outcome, a: Spot, b: Spot, points: [Text] = []) {
  @findings.push(@chart.finding(outcome, a, b, points))
}

fn Repairer.outward(self, end: Spot) -> Vec2<F64> { @chart.shape(end.line).outward(end.station) }
