// Finds the places that repairing may have got wrong: those that it joined with no fitting to say
// so, and those that it left apart.
import graph
import ./chart { Chart, EndKey, key_of }
import ./finding { Finding }
import ./joints { Joint, nearer_end }

pub fn findings(chart: Chart) -> List<Finding> {
  bare_junctions(chart) + ends_left_apart(chart) + crossings_left_apart(chart)
}

// Four ends that meet may really be two pipes that were both cut where they cross.
fn bare_junctions(chart: Chart) -> List<Finding> {
  confirmed = ends_at_fittings_and_tanks(chart)
  junctions(chart).filter_map(junction => {
    ends = junction.flat_map(joint => joint.ends)
    is_confirmed =
      junction.any(joint => joint.has_fitting) or ends.any(end => confirmed.has(key_of(end)))
    if ends.size < 4 or is_confirmed { return none }

    var lines = junction.flat_map(joint => joint.spots()).map(spot => spot.line).sorted()
    lines.dedup()
    some(Finding {
      outcome: :bare_junction,
      position: chart.position(ends[0]),
      features: lines.map(line => chart.survey.lines[line].label()),
      gap_m: none,
    })
  })
}

fn ends_at_fittings_and_tanks(chart: Chart) -> Set<EndKey> {
  var ends = Set<EndKey>()
  for point in chart.survey.points {
    if point.item is not :fitting(_) | :tank(_) { continue }
    for pass in chart.passes_near(point.position) {
      if chart.end_near(pass, point.position) is some(end) { ends.add(key_of(end)) }
    }
  }

  ends
}

// The joints, grouped as they'd be seen on the ground. Where ends meet roughly, one is often joined
// to another's side, just short of its end.
fn junctions(chart: Chart) -> List<List<Joint>> {
  var groups = graph.UnionFind()
  for marks in chart.joints.marks {
    for mark in marks {
      end = nearer_end(marks, mark.station)
      is_by_end = (end.station - mark.station).abs() <= chart.snap_m
      if is_by_end { _ = groups.union(mark.joint, end.joint) }
    }
  }

  var grouped = List.filled(chart.joints.all.size, List<Joint>())
  for number, joint in chart.joints.all { grouped[groups.find(number)].push(joint) }
  grouped
}

fn ends_left_apart(chart: Chart) -> List<Finding> {
  var found = List<Finding>()
  for end in chart.all_ends() {
    for pass in chart.passes_near(chart.position(end)) {
      was_noted = chart.is_end(pass.spot) and pass.spot.line < end.line
      if was_noted or chart.has_short_way(end, pass.spot) { continue }
      found.push(chart.finding(:end_left_apart, end, pass.spot))
    }
  }

  found
}

fn crossings_left_apart(chart: Chart) -> List<Finding> {
  var crossings = chart.index.intersections().filter(((a, b)) => not chart.has_short_way(a, b))
  crossings.dedup_by(((a, b)) => (a.line, b.line, a.station.round_to(2)))
  crossings.map(((a, b)) => chart.finding(:crossing_left_apart, a, b))
}
