// Finds the places where the map doesn't say what a valve or a pump shuts off, which way it faces,
// or which pipe a tap or a tank is on.
import vectors { Vec2 }
import ./chart { Chart }
import ./dead_ends
import ./finding { Finding }
import ./joints { Mark, nearer_end }
import ./line_index { Pass, Spot }
import ./polyline { touching_m }
import ./seating { Seat, Seated }
import ./survey { Point }

// Lines that cross at a slant may be joined this many snap distances from where they cross.
const slant_limit = 4.0

pub table DeviceProblem | text: Str {
  which_pipe            | "could be in more than one pipe. Move it along one, or set its `pipe`"
  which_side            | "is exactly at a branch. Move it along the pipe that it's in"
  which_way             | "is between pipes that are drawn in opposite directions. Set its `pipe`"
}

// Why a valve or a pump can't be put on the nearest of these passes, if it can't.
pub fn device_problem(chart: Chart, point: Point, passes: [Pass]) -> DeviceProblem? {
  :device(device, line_id) = point.item else return none
  nearest = try passes.first()
  tied = passes.filter(pass => {
    distance_with_gap_closed(chart, point.position, pass, nearest) <= nearest.gap_m + touching_m
  })

  if tied.size > 2 { return :which_pipe }

  // Two pipes that are joined end to end, and to nothing else, are as good as one.
  joint =
    chart.joints.all[nearer_end(chart.joints.marks[nearest.spot.line], nearest.spot.station).joint]
  is_one_run = joint.ends.size == 2 and joint.sides.is_empty()
  if tied is [a, b]
      and not (is_one_run and chart.joints.is_within(a.spot, b.spot, 2.0 * chart.snap_m)) {
    return :which_pipe
  }

  here = chart.joints.at(nearest.spot)
  is_between_pieces = tied.size == 2 or (is_one_run and here == joint and line_id is none)
  are_opposed = joint.ends.count(spot => spot.station == 0.0) != 1
  if device.mechanism is :pump(_) and is_between_pieces and are_opposed { return :which_way }

  is_mid_pipe = here.sides.any(side => side.line == nearest.spot.line)
  if is_mid_pipe and here.spot_count() > 1 { :which_side } else { none }
}

// How far a position is from the line of a pass. If that line stops short of the nearest one, it's
// taken to run straight on across the gap, as the real pipe may.
fn distance_with_gap_closed(chart: Chart, position: Vec2<F64>, pass: Pass, nearest: Pass) -> F64 {
  end = nearer_end(chart.joints.marks[pass.spot.line], pass.spot.station)
  joint = chart.joints.all[end.joint]
  is_past_end = (end.station - pass.spot.station).abs() <= touching_m
  stops_short = joint.is_loose_end() or joint.spots().any(spot => spot.line == nearest.spot.line)
  if not (is_past_end and stops_short) { return pass.gap_m }

  shape = chart.shape(pass.spot.line)
  (tip, outward) = (shape.at(pass.spot.station).position, shape.outward(end.station))
  around_tip = chart.index.passes_near(tip, pass.gap_m + nearest.gap_m + touching_m)
  across = around_tip.first_where(other => other.spot.line == nearest.spot.line)
    else panic("two lines that are near one position are near each other")
  ahead = (position - tip).dot(outward).clamp(0.0, across.gap_m)
  (tip + outward.scale(ahead) - position).length()
}

// What's unclear once every point has its seat.
pub fn problems_among(chart: Chart, seated: [Seated]) -> List<Text> {
  devices_at = devices_by_joint(seated)
  unclear_sides(chart, seated, devices_at)
    + unclear_pipes(chart, seated, devices_at)
    + unclear_branches(chart, seated)
    + idle_devices(chart, seated, names_pipe: false)
      .map(((point, why)) => "{point.label()} {why.text}")
}

// The valves and pumps that are accepted only because they name their pipes.
pub fn findings(chart: Chart, seated: [Seated]) -> List<Finding> {
  idle_devices(chart, seated, names_pipe: true)
    .map(((point, _)) => Finding.at_point(:idle_device, point))
}

type DevicesByJoint = Map<Size, List<(Point, Seat)>>

fn devices_by_joint(seated: [Seated]) -> DevicesByJoint {
  var devices_at: DevicesByJoint = Map()
  for entry in seated {
    if entry.point.item is :device(_, _) and entry.seat is some(seat) {
      devices_at.get_or_insert(seat.mark.joint, []).push((entry.point, seat))
    }
  }

  devices_at
}

// Complains of each tap and tank that shares a joint with a valve or a pump, unless it's plainly on
// the joint's side.
fn unclear_sides(chart: Chart, seated: [Seated], devices_at: DevicesByJoint) -> List<Text> {
  var problems = List<Text>()
  for entry in seated {
    if entry.point.item is not :tap(_) | :tank(_) { continue }
    joint = (entry.seat else continue).mark.joint
    devices = devices_at.get(joint) else continue
    for (device, seat) in devices {
      if is_beyond(chart, entry.point, device, seat) { continue }
      problems.push(
        "{entry.point.label()} could be on either side of {device.label()}. Move one along the pipe"
      )
    }
  }

  problems
}

// Whether a device at a pipe's end is between the pipe and this point. If nothing else is joined
// there, that's what is meant even when the two are drawn at the same place.
fn is_beyond(chart: Chart, point: Point, device: Point, seat: Seat) -> Bool {
  shape = chart.shape(seat.line)
  station = seat.mark.station
  if 0.0 < station < shape.length() { return false }
  outward = (point.position - device.position).dot(shape.outward(station))
  outward > if chart.joints.all[seat.mark.joint].is_loose_end() { -touching_m } else { touching_m }
}

// Complains of each tap and tank that's equally near two pipes, unless either would do.
fn unclear_pipes(chart: Chart, seated: [Seated], devices_at: DevicesByJoint) -> List<Text> {
  seated.filter_map(entry => {
    if entry.point.item is not :tap(_) | :tank(_) { return none }
    (a, b) = try rival_spots(chart, entry.point, devices_at)
    (a_id, b_id) = (chart.survey.lines[a.line].id, chart.survey.lines[b.line].id)
    pipes = if a.line == b.line {
      "two parts of pipe {a_id}"
    } else {
      "pipe {a_id} and pipe {b_id}"
    }

    "{entry.point.label()} is equally near {pipes}. Move it toward its own pipe"
  })
}

// Two spots that are equally near a point, with no short way between them along plain pipes.
fn rival_spots(chart: Chart, point: Point, devices_at: DevicesByJoint) -> (Spot, Spot)? {
  nearest = try chart.passes_near(point.position).first()
  tied = chart.index.passes_near(point.position, nearest.gap_m + touching_m)
    .map(pass => chart.joints.settled(pass.spot))
  for at, a in tied {
    for b in tied[at + 1..] {
      // A line that doubles back is still one pipe, so any distance along it will do.
      along_m = if a.line == b.line { (a.station - b.station).abs() } else { 0.0 }
      is_one_place = chart.joints.has_route(a, b, chart.detour_m() + along_m, (from, to) => {
        not meets_device(chart, from, to, devices_at)
      })

      if not is_one_place { return (a, b) }
    }
  }

  none
}

// Whether there's a valve or a pump on a line from a spot to a station, including both.
fn meets_device(chart: Chart, from: Spot, to: F64, devices_at: DevicesByJoint) -> Bool {
  marks = marks_between(chart.joints.marks[from.line], min(from.station, to), max(from.station, to))
  marks.any(mark => {
    devices = devices_at.get(mark.joint) else return false
    devices.any(((_, seat)) => seat == Seat { line: from.line, mark })
  })
}

// Complains of each valve and pump that's between where another line crosses its own and where the
// two were joined, which is beside a fitting or the tip of a branch that overshoots.
fn unclear_branches(chart: Chart, seated: [Seated]) -> List<Text> {
  seated.filter_map(entry => {
    seat = try entry.seat
    if entry.point.item is :device(_, _) and splits_a_crossing(chart, seat) {
      "{entry.point.label()} could be on either side of a branch. Move it along the pipe"
    } else {
      none
    }
  })
}

fn splits_a_crossing(chart: Chart, seat: Seat) -> Bool {
  reach_m = slant_limit * chart.snap_m
  (marks, station) = (chart.joints.marks[seat.line], seat.mark.station)
  position = chart.shape(seat.line).at(station).position
  chart.index.crossings_near(seat.line, position, reach_m).any(((own, other)) => {
    is_at_crossing = (own.station - station).abs() <= touching_m
    marks_near(marks[1..marks.size - 1], own.station, reach_m).any(mark => {
      is_their_joint = chart.joints.all[mark.joint].spots()
        .any(spot => spot.line == other.line and (spot.station - other.station).abs() <= reach_m)
      is_their_joint
        and mark != seat.mark
        and (is_at_crossing or is_between(station, mark.station, own.station))
    })
  })
}

table Idleness | text: Str {
  past_branch  | "is on a stub just past a branch. Move it, or set its `pipe`"
  in_overlap   | "is where two pipes overlap. Shorten one, or set its `pipe`"
  on_dead_end  | "is on an empty stub that ends near another pipe. Move it, or set its `pipe`"
}

// Of the valves and pumps that name their pipes, or of the rest, those that would shut off nothing.
// One may be a washout, or it may belong between two pipes, one of which was drawn too long.
fn idle_devices(chart: Chart, seated: [Seated], names_pipe: Bool) -> List<(Point, Idleness)> {
  served_joints = Set.of(seated.filter_map(entry => {
    if entry.point.item is :tap(_) | :tank(_) { entry.seat?.mark.joint } else { none }
  }))

  var idle = List<(Point, Idleness)>()
  for entry in seated {
    :device(_, line_id) = entry.point.item else continue
    if (line_id is not none) != names_pipe { continue }
    seat = entry.seat else continue
    stub = stub_near(chart, seat)
    if stub.has(seat.mark) and leads_nowhere(chart, stub, served_joints) {
      idle.push((entry.point, :past_branch))
    } else if overlaps_at(chart, seat)
        .any(overlap => overlap.is_bypassed or leads_nowhere(chart, overlap.marks, served_joints)) {
      idle.push((entry.point, :in_overlap))
    } else if dead_ends.is_beside(chart, seat, served_joints) {
      idle.push((entry.point, :on_dead_end))
    }
  }

  idle
}

fn leads_nowhere(chart: Chart, marks: [Mark], served_joints: Set<Size>) -> Bool {
  marks.all(
    mark => chart.joints.all[mark.joint].spot_count() == 1 and not served_joints.has(mark.joint)
  )
}

// The tail of a line, past the place where another one starts from it and runs alongside.
data Overlap {
  marks: List<Mark>,
  is_bypassed: Bool,  // The tail's end is joined to the other line too.
}

// The overlaps that a seat is in.
fn overlaps_at(chart: Chart, seat: Seat) -> List<Overlap> {
  (shape, marks) = (chart.shape(seat.line), chart.joints.marks[seat.line])
  var overlaps = List<Overlap>()
  for end in ends_of(marks) {
    for beside in chart.passes_near(shape.at(end.station).position) {
      other = beside.spot.line
      for start in ends_of(chart.joints.marks[other])
          .flat_map(mark => chart.joints.all[mark.joint].sides) {
        is_in_tail =
          start.line == seat.line and is_between(seat.mark.station, start.station, end.station)
        if other == seat.line or not is_in_tail { continue }

        middle = shape.at((start.station + end.station) / 2.0).position
        if not chart.passes_near(middle).any(pass => pass.spot.line == other) { continue }
        overlaps.push(Overlap {
          marks: marks.filter(mark => is_between(mark.station, start.station, end.station)),
          is_bypassed: chart.joints.all[end.joint].sides.any(side => side.line == other),
        })
      }
    }
  }

  overlaps
}

// Whether a station is past `from`, and no farther than `to`, which may be the lower one.
fn is_between(station: F64, from: F64, to: F64) -> Bool {
  from < station <= to or to <= station < from
}

// The marks from the nearer end of a seat's line up to a branch, if that end is loose and the
// branch is within reach of it.
fn stub_near(chart: Chart, seat: Seat) -> List<Mark> {
  marks = chart.joints.marks[seat.line]
  end = nearer_end(marks, seat.mark.station)
  if not chart.joints.all[end.joint].is_loose_end() { return [] }
  nearby = marks_near(marks, end.station, chart.snap_m)
    .sorted_by(mark => (mark.station - end.station).abs())
  branch = nearby.find_where(mark => chart.joints.all[mark.joint].spot_count() > 1) else return []
  copy nearby[..branch]
}

fn marks_near(marks: [Mark], station: F64, reach_m: F64) -> [Mark] {
  marks_between(marks, station - reach_m, station + reach_m)
}

fn marks_between(marks: [Mark], low: F64, high: F64) -> [Mark] {
  first = marks.partition_point(mark => mark.station < low)
  last = marks.partition_point(mark => mark.station <= high)
  marks[first..last]
}

fn ends_of(marks: [Mark]) -> List<Mark> { [marks[0], marks[marks.size - 1]] }
