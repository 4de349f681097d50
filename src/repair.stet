// Decides where the mapped lines are connected, mending near misses.
import vectors { Vec2 }
import ./chart { Chart, EndKey, key_of }
import ./finding { Finding, Outcome }
import ./joints { Joints }
import ./line_index { LineIndex, Pass, Spot }
import ./polyline { touching_m }
import ./survey { Point, Survey }
import ./suspect_places

pub data Repaired { chart: Chart, findings: List<Finding> }

// A line that an end could be joined to.
data Candidate { end: Spot, target: Pass }

type Repairer {
  chart: Chart,
  // For each end that leads to a tap or a tank, the distance to it.
  terminals: Map<EndKey, F64> = Map(),
  capped_ends: Set<EndKey> = Set(),  // Those whose tap or tank sits on the end itself.
  findings: List<Finding> = [],
}
  claim fittings_are_mapped(@chart.joints, @chart.survey.points, @chart.index, @chart.snap_m)

// Each spot where lines were joined by a fitting has one of the map's fittings within reach.
pub spec fn fittings_are_mapped(
  joints: Joints,
  points: [Point],
  index: LineIndex,
  snap_m: F64,
) -> Bool {
  every spot in joints.fittings {
    any point in points {
      point.item is :fitting(_) and index.is_near(spot, point.position, snap_m)
    }
  }
}

pub fn repair(survey: Survey, snap_m: F64) -> Repaired {
  claim result.chart.is_of(survey, snap_m)
  claim fittings_are_mapped(result.chart.joints, survey.points, survey.index(), snap_m)

  var repairer = Repairer { chart: Chart(survey, snap_m) }
  repairer.find_terminals()
  repairer.join_ends()
  for point in survey.points { repairer.join_crossing_at(point) }
  for point in survey.points { repairer.join_at(point) }

  findings = repairer.findings + suspect_places.findings(repairer.chart)
  Repaired { chart: repairer.chart, findings }
}

fn Repairer.find_terminals(edit self) {
  for point in @chart.survey.points {
    if point.item is not :tap(_) | :tank(_) { continue }
    seat = @chart.passes_near(point.position).first() else continue
    end = @chart.end_near(seat, point.position) else continue
    distance = (@chart.position(end) - point.position).length()
    edit nearest = @terminals.get_or_insert(key_of(end), distance)
    nearest = min(nearest, distance)
    if @chart.is_end(seat.spot) { @capped_ends.add(key_of(end)) }
  }
}

fn Repairer.join_ends(edit self) {
  @join_touching(@candidates(@chart.all_ends(), touching_m))

  // An end that was drawn touching another line isn't a near miss.
  candidates = @candidates(@chart.all_ends().filter(end => @chart.is_loose(end)), @chart.snap_m)
  @join_nearest(candidates)
  @join_clusters(candidates)
}

// The lines within reach of each end, nearest first.
fn Repairer.candidates(self, ends: [Spot], reach_m: F64) -> List<Candidate> {
  var candidates = List<Candidate>()
  for end in ends {
    for target in @chart.index.passes_near(@chart.position(end), reach_m) {
      candidates.push(Candidate { end, target })
    }
  }

  candidates.sort_by(candidate => candidate.target.gap_m)
  candidates
}

fn Repairer.join_touching(edit self, candidates: [Candidate]) {
  for candidate in candidates {
    if @is_one_place(candidate.end, candidate.target.spot) { continue }
    landing = @landing(candidate)
    if (landing.station - candidate.target.spot.station).abs() <= touching_m {
      @connect(candidate.end, landing)
    }
  }
}

// Each loose end goes to the nearest line, unless its own tap or tank is nearer.
fn Repairer.join_nearest(edit self, candidates: [Candidate]) {
  for candidate in candidates {
    is_finished = @terminals.get(key_of(candidate.end)) is some(distance)
      and distance + touching_m < candidate.target.gap_m
    if not @chart.is_loose(candidate.end) or is_finished { continue }
    landing = @landing(candidate)
    if @is_needless(candidate.end, landing, candidate.target.gap_m) { continue }
    @connect(candidate.end, landing)
  }
}

// Where four or more ends are close together, joining each to its nearest may only have paired them
// off. This joins the pairs, except that two stay apart if each was drawn exactly or is plainly one
// pipe.
fn Repairer.join_clusters(edit self, candidates: [Candidate]) {
  var missed = Set<EndKey>()
  for candidate in candidates {
    if not @chart.is_loose(candidate.end) and not @is_plainly_one_pipe(candidate.end) {
      missed.add(key_of(candidate.end))
    }
  }

  for candidate in candidates {
    if not missed.has(key_of(candidate.end)) { continue }
    other = @chart.end_near(candidate.target, @chart.position(candidate.end)) else continue
    joint = @chart.joints.at(candidate.end)
    is_only_misses = joint.sides.is_empty() and joint.ends.all(end => missed.has(key_of(end)))
    is_cluster = (is_only_misses and not @chart.is_loose(other)) or missed.has(key_of(other))
    if is_cluster and not @chart.has_short_way(candidate.end, other) {
      @connect(candidate.end, other)
    }
  }
}

// Whether an end is joined to just one other, which carries on within 60 degrees of straight, and
// the two are less than half as far from each other as from any other line.
fn Repairer.is_plainly_one_pipe(self, end: Spot) -> Bool {
  joint = @chart.joints.at(end)
  [a, b] = joint.ends else return false
  is_straight = @outward(a).dot(@outward(b)) < -0.5
  joint.sides.is_empty() and is_straight and joint.ends.all(own => {
    @chart.index.passes_near(@chart.position(own), 2.0 * @chart.gap(a, b))
      .all(pass => pass.spot.line == a.line or pass.spot.line == b.line)
  })
}

// Where on the target line an end is joined. That's the nearest spot, unless two ends have slid
// past each other. Those are joined end to end, so that a valve between them isn't left on a stub.
fn Repairer.landing(self, candidate: Candidate) -> Spot {
  target = candidate.target
  other = @chart.end_near(target, @chart.position(candidate.end)) else return target.spot
  if not @chart.is_loose(other) or @terminals.has(key_of(other)) { return target.spot }
  back = @chart.passes_near(@chart.position(other))
      .first_where(pass => not @is_needless(other, pass.spot, pass.gap_m))
    else return target.spot
  is_drawn_as_loop =
    max(target.gap_m, back.gap_m) <= touching_m and not @is_overlapped(target.spot, other.station)
  is_mutual = back.spot.line == candidate.end.line and not is_drawn_as_tee(target.gap_m, back.gap_m)
  if is_mutual and not is_drawn_as_loop { other } else { target.spot }
}

// Of two ends that are near each other's lines, one touches and the other is plainly farther off.
fn is_drawn_as_tee(gap_m: F64, other_gap_m: F64) -> Bool {
  min(gap_m, other_gap_m) <= touching_m and (gap_m - other_gap_m).abs() > touching_m
}

// Whether an end that's this far from a line is as good as joined to it. Any short way round will
// do for a gap, but not for an end that's drawn on the line.
fn Repairer.is_needless(self, end: Spot, target: Spot, gap_m: F64) -> Bool {
  if gap_m > touching_m { @chart.has_short_way(end, target) } else { @is_one_place(end, target) }
}

// Whether two spots are already joined, right there or nearby along pieces that overlap.
fn Repairer.is_one_place(self, a: Spot, b: Spot) -> Bool {
  @chart.joints.has_route(a, b, @chart.detour_m(), (from, to) => @is_overlapped(from, to))
}

// Whether a line is drawn over, all the way from a spot to a station. A part that's too short to
// tell counts as drawn over.
fn Repairer.is_overlapped(self, from: Spot, to: F64) -> Bool {
  shape = @chart.shape(from.line)
  shape.straight_parts(min(from.station, to), max(from.station, to)).all(((start, end)) => {
    end - start <= 2.0 * touching_m
      or @chart.index.passes_near(shape.at((start + end) / 2.0).position, touching_m).size > 1
  })
}

fn Repairer.connect(edit self, end: Spot, target: Spot) {
  if not @chart.joints.join(end, target) { return }
  if not @chart.is_end(target) {
    @note(:branch_joined, end, target)
  } else if @chart.gap(end, target) > touching_m {
    @note(:ends_joined, end, target)
  }
}

// A fitting that's drawn on a crossing joins it there, however small a loop that makes. But a
// branch that only overshoots has already been joined by its end.
fn Repairer.join_crossing_at(edit self, point: Point) {
  proved require any mapped in @chart.survey.points { identical(mapped, point) }

  if point.item is not :fitting(_) { return }
  seat = (@chart.passes_near(point.position).first() else return).spot
  for pass in @chart.index.passes_near(point.position, touching_m) {
    if @is_one_place(seat, pass.spot) or @is_joined_only_by_a_gap(seat, pass.spot) { continue }
    @chart.joints.join_by_fitting(pass.spot, seat)
    @note(:joined_at_point, seat, pass.spot, [point.label()])
  }
}

fn Repairer.is_joined_only_by_a_gap(self, a: Spot, b: Spot) -> Bool {
  @chart.has_short_way(a, b) and not @chart.joints.has_route(a, b, @chart.detour_m(), (from, _) => {
    @chart.joints.at(from).spots().all(spot => @chart.gap(from, spot) <= touching_m)
  })
}

// A point sits on the nearest line that it can, and some kinds join others in their reach to it.
fn Repairer.join_at(edit self, point: Point) {
  proved require any mapped in @chart.survey.points { identical(mapped, point) }

  passes = @chart.passes_near(point.position)
  if passes.is_empty() {
    @findings.push(Finding.at_point(:stray_point, point))
    return
  }

  own = passes.first_where(pass => point.can_sit_on(@chart.survey.lines[pass.spot.line]))
    else return
  seat = own.spot
  for pass in passes {
    if @chart.has_short_way(seat, pass.spot) { continue }
    did_join = match point.item {
      :fitting(_) => {
        @chart.joints.join_by_fitting(pass.spot, seat)
        true
      }
      :tank(_) =>
        @chart.end_near(pass, point.position) is some(end) and @chart.joints.join(end, seat)
      :device(_, _) => @can_bridge(seat, pass.spot) and @chart.joints.join(pass.spot, seat)
      :tap(_) => false
    }

    if did_join { @note(:joined_at_point, seat, pass.spot, [point.label()]) }
  }
}

// The mapper may have stopped short of a valve or a pump on both sides. But one that leads to its
// pipe's own tap or tank has nothing to do with a line that runs by.
fn Repairer.can_bridge(self, seat: Spot, target: Spot) -> Bool {
  if not @chart.is_loose(seat) { return false }
  end = @chart.joints.at(seat).ends[0]
  @chart.is_loose(target) or not @capped_ends.has(key_of(end))
}

fn Repairer.note(edit self, outcome: Outcome, a: Spot, b: Spot, points: [Text] = []) {
  @findings.push(@chart.finding(outcome, a, b, points))
}

fn Repairer.outward(self, end: Spot) -> Vec2<F64> { @chart.shape(end.line).outward(end.station) }
