// Finds the place of each mapped point on the lines. Where the map doesn't say what a valve shuts
// off, it's refused, since a guess could put demand on the wrong side.
import vectors { Vec2 }
import ./joints { Joints, Mark, has_mark, touches }
import ./line_index { LineIndex, Pass, Spot }
import ./polyline { touching_m }
import ./survey { InvalidMap, Line, Point, Survey }

// Lines that cross at a slant may be joined this many snap distances from where they cross.
const slant_limit = 4.0

pub data Seat { line: Size, mark: Mark }

// A point that has no pipe within reach has no seat.
pub data Seated { point: Point, seat: Seat? }

// The point is at a mark on a line within its reach, unless there's no such line. If it names its
// line, it's on that one.
pub spec fn is_well_seated(entry: Seated, lines: [Line], index: LineIndex, snap_m: F64) -> Bool {
  position = entry.point.position
  seat = entry.seat else return every spot: Spot { not index.is_near(spot, position, snap_m) }
  is_on_named_line = if entry.point.item is :device(_, some(line_id)) {
    lines.get(seat.line) is some(line) and line.id == line_id
  }

  is_on_named_line and any spot: Spot {
    index.is_near(spot, position, snap_m) and spot.line == seat.line and touches(seat.mark, spot)
  }
}

pub spec fn are_marked(seated: [Seated], joints: Joints) -> Bool {
  every entry in seated {
    if entry.seat is some(seat) { has_mark(joints.marks, seat.line, seat.mark) }
  }
}

pub fn seat_points(
  survey: Survey,
  index: LineIndex,
  edit joints: Joints,
  snap_m: F64,
) -> List<Seated> {
  claim if succeeds { identical(result.map(entry => entry.point), survey.points) }
  claim if succeeds { are_marked(result, joints) }
  claim if succeeds {
    every entry in result { is_well_seated(entry, survey.lines, index, snap_m) }
  }

  var seated = List<Seated>(), problems = List<Text>()
  for point in survey.points {
    invariant if problems.is_empty() {
      every entry in seated { is_well_seated(entry, survey.lines, index, snap_m) }
    }

    var passes = index.passes_near(point.position, snap_m)
    passes.retain(pass => point.can_sit_on(survey.lines[pass.spot.line]))
    if passes.is_empty() and point.item is :device(_, some(line_id)) {
      problems.push("{point.label()} has no pipe {line_id} within reach")
    }

    if device_problem(survey, index, joints, point, passes, snap_m) is some(problem) {
      problems.push("{point.label()} {problem.text}")
    }

    seat: Seat? = if passes.first() is some(nearest) {
      Seat { line: nearest.spot.line, mark: joints.mark(nearest.spot) }
    } else {
      none
    }

    seated.push(Seated { point, seat })
  }

  problems.append(unclear_sides(survey, joints, seated))
  problems.append(unclear_branches(survey, index, joints, seated, snap_m))
  problems.append(idle_devices(survey, index, joints, seated, snap_m))
  if not problems.is_empty() { fail InvalidMap { problems } }
  seated
}

table DeviceProblem | text: Str {
  which_pipe        | "could be in more than one pipe. Move it along one, or set its `pipe`"
  which_side        | "is exactly at a branch. Move it along the pipe that it's in"
  which_way         | "is between pipes that are drawn in opposite directions. Set its `pipe`"
}

fn device_problem(
  survey: Survey,
  index: LineIndex,
  joints: Joints,
  point: Point,
  passes: [Pass],
  snap_m: F64,
) -> DeviceProblem? {
  :device(device, line_id) = point.item else return none
  nearest = try passes.first()
  tied = passes.filter(pass => {
    distance_with_gap_closed(survey, index, joints, point.position, pass, nearest)
      <= nearest.gap_m + touching_m
  })

  if tied.size > 2 { return :which_pipe }

  // Two pipes that are joined end to end, and to nothing else, are as good as one.
  joint = joints.all[nearer_end(joints.marks[nearest.spot.line], nearest.spot.station).joint]
  is_one_run = joint.ends.size == 2 and joint.sides.is_empty()
  if tied is [a, b] and not (is_one_run and joints.is_within(a.spot, b.spot, 2.0 * snap_m)) {
    return :which_pipe
  }

  here = joints.at(nearest.spot)
  is_between_pieces = tied.size == 2 or (is_one_run and here == joint and line_id is none)
  are_opposed = joint.ends.count(spot => spot.station == 0.0) != 1
  if device.mechanism is :pump(_) and is_between_pieces and are_opposed { return :which_way }

  is_mid_pipe = here.sides.any(side => side.line == nearest.spot.line)
  if is_mid_pipe and here.spot_count() > 1 { :which_side } else { none }
}

// How far a position is from the line of a pass. If that line stops short of the nearest one, it's
// taken to run straight on across the gap, as the real pipe may.
fn distance_with_gap_closed(
  survey: Survey,
  index: LineIndex,
  joints: Joints,
  position: Vec2<F64>,
  pass: Pass,
  nearest: Pass,
) -> F64 {
  end = nearer_end(joints.marks[pass.spot.line], pass.spot.station)
  joint = joints.all[end.joint]
  is_past_end = (end.station - pass.spot.station).abs() <= touching_m
  stops_short = joint.is_loose_end() or joint.spots().any(spot => spot.line == nearest.spot.line)
  if not (is_past_end and stops_short) { return pass.gap_m }

  shape = survey.lines[pass.spot.line].shape
  (tip, outward) = (shape.at(pass.spot.station).position, shape.outward(end.station))
  around_tip = index.passes_near(tip, pass.gap_m + nearest.gap_m + touching_m)
  across = around_tip.first_where(other => other.spot.line == nearest.spot.line)
    else panic("two lines that are near one position are near each other")
  ahead = (position - tip).dot(outward).clamp(0.0, across.gap_m)
  (tip + outward.scale(ahead) - position).length()
}

// Complains of each tap and tank that shares a joint with a valve or a pump, unless it's plainly on
// the joint's side.
fn unclear_sides(survey: Survey, joints: Joints, seated: [Seated]) -> List<Text> {
  var devices_at = Map<Size, List<(Point, Seat)>>(), problems = List<Text>()
  for entry in seated {
    if entry.point.item is :device(_, _) and entry.seat is some(seat) {
      devices_at.get_or_insert(seat.mark.joint, []).push((entry.point, seat))
    }
  }

  for entry in seated {
    if entry.point.item is not :tap(_) | :tank(_) { continue }
    joint = (entry.seat else continue).mark.joint
    devices = devices_at.get(joint) else continue
    for (device, seat) in devices {
      if is_beyond(survey, joints, entry.point, device, seat) { continue }
      problems.push(
        "{entry.point.label()} could be on either side of {device.label()}. Move one along the pipe"
      )
    }
  }

  problems
}

// Whether a device at a pipe's end is between the pipe and this point. If nothing else is joined
// there, that's what is meant even when the two are drawn at the same place.
fn is_beyond(survey: Survey, joints: Joints, point: Point, device: Point, seat: Seat) -> Bool {
  shape = survey.lines[seat.line].shape
  station = seat.mark.station
  if 0.0 < station < shape.length() { return false }
  outward = (point.position - device.position).dot(shape.outward(station))
  outward > if joints.all[seat.mark.joint].is_loose_end() { -touching_m } else { touching_m }
}

// Complains of each valve and pump that's between where another line crosses its own and where the
// two were joined, which is beside a fitting or the tip of a branch that overshoots.
fn unclear_branches(
  survey: Survey,
  index: LineIndex,
  joints: Joints,
  seated: [Seated],
  snap_m: F64,
) -> List<Text> {
  seated.filter_map(entry => {
    seat = try entry.seat
    if entry.point.item is :device(_, _)
        and splits_a_crossing(survey, index, joints, seat, slant_limit * snap_m) {
      "{entry.point.label()} could be on either side of a branch. Move it along the pipe"
    } else {
      none
    }
  })
}

fn splits_a_crossing(
  survey: Survey,
  index: LineIndex,
  joints: Joints,
  seat: Seat,
  reach_m: F64,
) -> Bool {
  (marks, station) = (joints.marks[seat.line], seat.mark.station)
  position = survey.lines[seat.line].shape.at(station).position
  index.crossings_near(seat.line, position, reach_m).any(((own, other)) => {
    is_at_crossing = (own.station - station).abs() <= touching_m
    marks_near(marks[1..marks.size - 1], own.station, reach_m).any(mark => {
      is_their_joint = joints.all[mark.joint].spots()
        .any(spot => spot.line == other.line and (spot.station - other.station).abs() <= reach_m)
      is_their_joint
        and mark != seat.mark
        and (is_at_crossing or is_between(station, mark.station, own.station))
    })
  })
}

// Complains of each valve and pump that would shut off nothing. It may be a washout, or it may
// belong between two pipes, one of which was drawn too long.
fn idle_devices(
  survey: Survey,
  index: LineIndex,
  joints: Joints,
  seated: [Seated],
  snap_m: F64,
) -> List<Text> {
  served_joints = Set.of(seated.filter_map(entry => {
    if entry.point.item is :tap(_) | :tank(_) { entry.seat?.mark.joint } else { none }
  }))

  var problems = List<Text>()
  for entry in seated {
    if entry.point.item is not :device(_, none) { continue }
    seat = entry.seat else continue
    stub = stub_near(joints, seat, snap_m)
    if stub.has(seat.mark) and leads_nowhere(stub, joints, served_joints) {
      problems.push(
        "{entry.point.label()} is on a stub just past a branch. Move it, or set its `pipe`"
      )
    } else if overlaps_at(survey, index, joints, seat, snap_m).any(
      overlap => overlap.is_bypassed or leads_nowhere(overlap.marks, joints, served_joints)
    ) {
      problems.push(
        "{entry.point.label()} is where two pipes overlap. Shorten one, or set its `pipe`"
      )
    }
  }

  problems
}

fn leads_nowhere(marks: [Mark], joints: Joints, served_joints: Set<Size>) -> Bool {
  marks.all(mark => joints.all[mark.joint].spot_count() == 1 and not served_joints.has(mark.joint))
}

// The tail of a line, past the place where another one starts from it and runs alongside.
data Overlap {
  marks: List<Mark>,
  is_bypassed: Bool,  // The tail's end is joined to the other line too.
}

// The overlaps that a seat is in.
fn overlaps_at(
  survey: Survey,
  index: LineIndex,
  joints: Joints,
  seat: Seat,
  snap_m: F64,
) -> List<Overlap> {
  (shape, marks) = (survey.lines[seat.line].shape, joints.marks[seat.line])
  var overlaps = List<Overlap>()
  for end in ends_of(marks) {
    for beside in index.passes_near(shape.at(end.station).position, snap_m) {
      other = beside.spot.line
      for start in ends_of(joints.marks[other]).flat_map(mark => joints.all[mark.joint].sides) {
        is_in_tail =
          start.line == seat.line and is_between(seat.mark.station, start.station, end.station)
        if other == seat.line or not is_in_tail { continue }

        middle = shape.at((start.station + end.station) / 2.0).position
        if not index.passes_near(middle, snap_m).any(pass => pass.spot.line == other) { continue }
        overlaps.push(Overlap {
          marks: marks.filter(mark => is_between(mark.station, start.station, end.station)),
          is_bypassed: joints.all[end.joint].sides.any(side => side.line == other),
        })
      }
    }
  }

  overlaps
}

// Whether a station is past `from`, and no farther than `to`, which may be the lower one.
fn is_between(station: F64, from: F64, to: F64) -> Bool {
  from < station <= to or to <= station < from
}

// The marks from the nearer end of a seat's line up to a branch, if that end is loose and the
// branch is within reach of it.
fn stub_near(joints: Joints, seat: Seat, snap_m: F64) -> List<Mark> {
  marks = joints.marks[seat.line]
  end = nearer_end(marks, seat.mark.station)
  if not joints.all[end.joint].is_loose_end() { return [] }
  nearby =
    marks_near(marks, end.station, snap_m).sorted_by(mark => (mark.station - end.station).abs())
  branch = nearby.find_where(mark => joints.all[mark.joint].spot_count() > 1) else return []
  copy nearby[..branch]
}

fn marks_near(marks: [Mark], station: F64, reach_m: F64) -> [Mark] {
  first = marks.partition_point(mark => mark.station < station - reach_m)
  last = marks.partition_point(mark => mark.station <= station + reach_m)
  marks[first..last]
}

fn nearer_end(marks: [Mark], station: F64) -> Mark {
  last = marks[marks.size - 1]
  if station <= last.station / 2.0 { marks[0] } else { last }
}

fn ends_of(marks: [Mark]) -> List<Mark> { [marks[0], marks[marks.size - 1]] }
