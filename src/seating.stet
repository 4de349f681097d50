// Finds the place of each mapped point on the lines. Where the map doesn't say what a valve shuts
// off, it's refused, since a guess could put demand on the wrong side.
import ./chart { Chart }
import ./doubts
import ./finding { Finding }
import ./idle_devices
import ./joints { Joints, Mark, has_mark, touches }
import ./line_index { LineIndex, Spot }
import ./survey { InvalidMap, Line, Point }

pub data Seat { line: Size, mark: Mark }

// A tap, a tank or a fitting that has no pipe within reach has no seat.
pub data Seated { point: Point, seat: Seat? }

pub data Seating {
  seated: List<Seated>,
  findings: List<Finding>,  // The valves and pumps that are accepted but shut off nothing.
}

// The point is at a mark on a line within its reach, unless there's no such line and it isn't a
// valve or a pump. If it names its line, it's on that one.
pub spec fn is_well_seated(entry: Seated, lines: [Line], index: LineIndex, snap_m: F64) -> Bool {
  position = entry.point.position
  seat = entry.seat
    else return entry.point.item is not :device(_, _)
      and every spot: Spot { not index.is_near(spot, position, snap_m) }

  is_on_named_line = if entry.point.item is :device(_, some(line_id)) {
    lines.get(seat.line) is some(line) and line.id == line_id
  }

  is_on_named_line and any spot: Spot {
    index.is_near(spot, position, snap_m) and spot.line == seat.line and touches(seat.mark, spot)
  }
}

pub spec fn are_marked(seated: [Seated], joints: Joints) -> Bool {
  every entry in seated {
    if entry.seat is some(seat) { has_mark(joints.marks, seat.line, seat.mark) }
  }
}

pub fn seat_points(edit chart: Chart) -> Seating {
  claim if succeeds {
    identical(result.seated.map(entry => entry.point), chart.survey.points)
  }

  claim if succeeds { are_marked(result.seated, chart.joints) }
  claim if succeeds {
    every entry in result.seated {
      is_well_seated(entry, chart.survey.lines, chart.index, chart.snap_m)
    }
  }

  var seated = List<Seated>(), problems = List<Text>()
  for point in chart.survey.points {
    invariant if problems.is_empty() {
      every entry in seated {
        is_well_seated(entry, chart.survey.lines, chart.index, chart.snap_m)
      }
    }

    var passes = chart.passes_near(point.position)
    passes.retain(pass => point.can_sit_on(chart.survey.lines[pass.spot.line]))
    if passes.is_empty() and point.item is :device(_, line_id) {
      pipe = line_id.map(id => "pipe {id}") else "pipe"
      problems.push("{point.label()} has no {pipe} within reach. Move it, or raise --snap")
    }

    if doubts.device_problem(chart, point, passes) is some(problem) {
      problems.push("{point.label()} {problem.text}")
    }

    seat: Seat? = if passes.first() is some(nearest) {
      Seat { line: nearest.spot.line, mark: chart.joints.mark(nearest.spot) }
    } else {
      none
    }

    seated.push(Seated { point, seat })
  }

  problems.append(doubts.problems_among(chart, seated))
  findings = idle_devices.check(chart, seated, edit problems)
  if not problems.is_empty() { fail InvalidMap { problems } }
  Seating { seated, findings }
}
