// Finds the tankless parts of the map, which are those with pipes and no tank, and where each is
// probably broken off. They're only reported here. The ones that have nothing but pipes are also
// abandoned, and abandoned.stet can take those out of the model.
import graph
import ./chart { Chart }
import ./finding { Finding }
import ./joints { Joints }
import ./line_index { Gap, LineIndex, Spot }
import ./seating { Seated }
import ./survey { Line }

// A wider gap than this isn't worth pointing to.
const widest_gap_m = 50.0

// A line of a part that has no tank, and the narrowest gap from it to a part that has one.
data Break { line: Size, gap: Gap? }

// One finding for each part that has pipes and no tank.
pub fn findings(chart: Chart, seated: [Seated]) -> List<Finding> {
  lines = chart.survey.lines
  tank_lines =
    seated.filter_map(entry => if entry.point.item is :tank(_) { entry.seat?.line } else { none })
  breaks_by_part(lines, chart.index, parts_of(chart.joints), tank_lines)
    .map((_, found) => found.finding(lines))
}

// The number of each line's part. A valve or a pump is inside a line, so it never divides a part.
fn parts_of(joints: Joints) -> List<Size> {
  claim numbers_parts(joints, result)

  var parts = graph.UnionFind()
  for done, joint in joints.all {
    spots = joint.spots()
    for at, spot in spots {
      invariant keeps_zones(joints, parts) and are_merged(parts, spots[..at])
      invariant every earlier in joints.all[..done] {
        are_merged(parts, earlier.ends + earlier.sides)
      }

      _ = parts.union(spots[0].line, spot.line)
    }
  }

  parts.labels(joints.marks.size)
}

fn breaks_by_part(
  lines: [Line],
  index: LineIndex,
  parts: [Size],
  tank_lines: [Size],
) -> Map<Size, Break> {
  // Just the parts that have no tank are listed, each by one of its own lines.
  claim every part in parts {
    result.has(part) == every line in tank_lines { parts[line] != part }
  }

  claim every part, found in result { parts.get(found.line) == part }

  fed_parts = Set.of(tank_lines.map(line => parts[line]))
  var breaks = Map<Size, Break>()
  if parts.all(part => fed_parts.has(part)) { return breaks }

  fed_lines = index.only(line => fed_parts.has(parts[line]))
  for line, part in parts {
    if fed_parts.has(part) { continue }
    found = Break { line, gap: fed_lines.narrowest_gap(line, lines[line].shape, widest_gap_m) }
    if breaks.get(part) is some(best) and best.width_m() <= found.width_m() { continue }
    breaks[part] = found
  }

  breaks
}

fn Break.width_m(self) -> F64 { @gap?.width_m else F64.infinity() }

fn Break.finding(self, lines: [Line]) -> Finding {
  var features: List<Text> = [lines[@line].label()]
  if @gap is some(gap) { features.push(lines[gap.to.line].label()) }
  Finding {
    outcome: :tankless,
    position: lines[@line].shape.position_at(@gap?.from.station else 0.0),
    features,
    gap_m: @gap?.width_m,
  }
}

// No joint leads into or out of this set of lines.
spec fn is_closed(joints: Joints, zone: Set<Size>) -> Bool {
  every joint in joints.all {
    every a in joint.ends + joint.sides {
      every b in joint.ends + joint.sides { zone.has(a.line) == zone.has(b.line) }
    }
  }
}

// Lines that share a joint have the same number, and lines that have the same number are connected.
spec fn numbers_parts(joints: Joints, parts: [Size]) -> Bool {
  parts.size == joints.marks.size
    and (every joint in joints.all {
      every a in joint.ends + joint.sides {
        every b in joint.ends + joint.sides { parts.get(a.line) == parts.get(b.line) }
      }
    })
    and every zone: Set<Size> {
      if is_closed(joints, zone) {
        every line, part in parts { zone.has(line) == zone.has(part) }
      }
    }
}

spec fn are_merged(parts: graph.UnionFind, spots: [Spot]) -> Bool {
  every spot in spots {
    parts.smallest_in_set(spot.line) == parts.smallest_in_set(spots[0].line)
  }
}

spec fn keeps_zones(joints: Joints, parts: graph.UnionFind) -> Bool {
  every zone: Set<Size> {
    every line: Size {
      if is_closed(joints, zone) {
        Size.of(parts.smallest_in_set(line)) is some(root) and zone.has(root) == zone.has(line)
      }
    }
  }
}
