// Finds the places where the map doesn't say what a valve or a pump shuts off, which way it faces,
// or which pipe a tap or a tank is on.
import vectors { Vec2 }
import ./chart { Chart }
import ./joints { is_between, marks_between, marks_near, nearer_end }
import ./line_index { Pass, Spot }
import ./polyline { touching_m }
import ./seating { Seat, Seated }
import ./survey { Point }

// Lines that cross at a slant may be joined this many snap distances from where they cross.
const slant_limit = 4.0

pub table DeviceProblem | text: Str {
  which_pipe            | "could be in more than one pipe. Move it along one, or set its `pipe`"
  which_side            | "is exactly at a branch. Move it along the pipe that it's in"
  which_way             | "is between pipes that are drawn in opposite directions. Set its `pipe`"
}

// Why a valve or a pump can't be put on the nearest of these passes, if it can't.
pub fn device_problem(chart: Chart, point: Point, passes: [Pass]) -> DeviceProblem? {
  :device(device, line_id) = point.item else return none
  nearest = try passes.first()
  tied = passes.filter(pass => {
    distance_with_gap_closed(chart, point.position, pass, nearest) <= nearest.gap_m + touching_m
  })

  if tied.size > 2 { return :which_pipe }

  // Two pipes that are joined end to end, and to nothing else, are as good as one.
  joint =
    chart.joints.all[nearer_end(chart.joints.marks[nearest.spot.line], nearest.spot.station).joint]
  is_one_run = joint.ends.size == 2 and joint.sides.is_empty()
  if tied is [a, b]
      and not (is_one_run and chart.joints.is_within(a.spot, b.spot, 2.0 * chart.snap_m)) {
    return :which_pipe
  }

  here = chart.joints.at(nearest.spot)
  is_between_pieces = tied.size == 2 or (is_one_run and here == joint and line_id is none)
  are_opposed = joint.ends.count(spot => spot.station == 0.0) != 1
  if device.mechanism is :pump(_) and is_between_pieces and are_opposed { return :which_way }

  is_mid_pipe = here.sides.any(side => side.line == nearest.spot.line)
  if is_mid_pipe and here.spot_count() > 1 { :which_side } else { none }
}

// How far a position is from the line of a pass. If that line stops short of the nearest one, it's
// taken to run straight on across the gap, as the real pipe may.
fn distance_with_gap_closed(chart: Chart, position: Vec2<F64>, pass: Pass, nearest: Pass) -> F64 {
  end = nearer_end(chart.joints.marks[pass.spot.line], pass.spot.station)
  joint = chart.joints.all[end.joint]
  is_past_end = (end.station - pass.spot.station).abs() <= touching_m
  stops_short = joint.is_loose_end() or joint.spots().any(spot => spot.line == nearest.spot.line)
  if not (is_past_end and stops_short) { return pass.gap_m }

  shape = chart.shape(pass.spot.line)
  (tip, outward) = (shape.position_at(pass.spot.station), shape.outward(end.station))
  around_tip = chart.index.passes_near(tip, pass.gap_m + nearest.gap_m + touching_m)
  across = around_tip.first_where(other => other.spot.line == nearest.spot.line)
    else panic("two lines that are near one position are near each other")
  ahead = (position - tip).dot(outward).clamp(0.0, across.gap_m)
  (tip + outward.scale(ahead) - position).length()
}

// What's unclear once every point has its seat.
pub fn problems_among(chart: Chart, seated: [Seated]) -> List<Text> {
  devices_at = devices_by_joint(seated)
  unclear_sides(chart, seated, devices_at)
    + unclear_pipes(chart, seated, devices_at)
    + unclear_branches(chart, seated)
}

type DevicesByJoint = Map<Size, List<(Point, Seat)>>

fn devices_by_joint(seated: [Seated]) -> DevicesByJoint {
  var devices_at: DevicesByJoint = Map()
  for entry in seated {
    if entry.point.item is :device(_, _) and entry.seat is some(seat) {
      devices_at.get_or_insert(seat.mark.joint, []).push((entry.point, seat))
    }
  }

  devices_at
}

// Complains of each tap and tank that shares a joint with a valve or a pump, unless it's plainly on
// the joint's side.
fn unclear_sides(chart: Chart, seated: [Seated], devices_at: DevicesByJoint) -> List<Text> {
  var problems = List<Text>()
  for entry in seated {
    if entry.point.item is not :tap(_) | :tank(_) { continue }
    joint = (entry.seat else continue).mark.joint
    devices = devices_at.get(joint) else continue
    for (device, seat) in devices {
      if is_beyond(chart, entry.point, device, seat) { continue }
      problems.push(
        "{entry.point.label()} could be on either side of {device.label()}. Move one along the pipe"
      )
    }
  }

  problems
}

// Whether a device at a pipe's end is between the pipe and this point. If nothing else is joined
// there, that's what is meant even when the two are drawn at the same place.
fn is_beyond(chart: Chart, point: Point, device: Point, seat: Seat) -> Bool {
  shape = chart.shape(seat.line)
  station = seat.mark.station
  if 0.0 < station < shape.length() { return false }
  outward = (point.position - device.position).dot(shape.outward(station))
  outward > if chart.joints.all[seat.mark.joint].is_loose_end() { -touching_m } else { touching_m }
}

// Complains of each tap and tank that's equally near two pipes, unless either would do.
fn unclear_pipes(chart: Chart, seated: [Seated], devices_at: DevicesByJoint) -> List<Text> {
  seated.filter_map(entry => {
    if entry.point.item is not :tap(_) | :tank(_) { return none }
    (a, b) = try rival_spots(chart, entry.point, devices_at)
    (a_id, b_id) = (chart.survey.lines[a.line].id, chart.survey.lines[b.line].id)
    pipes = if a.line == b.line {
      "two parts of pipe {a_id}"
    } else {
      "pipe {a_id} and pipe {b_id}"
    }

    "{entry.point.label()} is equally near {pipes}. Move it toward its own pipe"
  })
}

// Two spots that are equally near a point, with no short way between them along plain pipes.
fn rival_spots(chart: Chart, point: Point, devices_at: DevicesByJoint) -> (Spot, Spot)? {
  nearest = try chart.passes_near(point.position).first()
  tied = chart.index.passes_near(point.position, nearest.gap_m + touching_m)
    .map(pass => chart.joints.settled(pass.spot))
  for at, a in tied {
    for b in tied[at + 1..] {
      // A line that doubles back is still one pipe, so any distance along it will do.
      along_m = if a.line == b.line { (a.station - b.station).abs() } else { 0.0 }
      has_plain_way = chart.joints.has_route(a, b, chart.detour_m() + along_m, (from, to) => {
        not meets_device(chart, from, to, devices_at)
      })

      if not has_plain_way { return (a, b) }
    }
  }

  none
}

// Whether there's a valve or a pump on a line from a spot to a station, including both.
fn meets_device(chart: Chart, from: Spot, to: F64, devices_at: DevicesByJoint) -> Bool {
  marks = marks_between(chart.joints.marks[from.line], min(from.station, to), max(from.station, to))
  marks.any(mark => {
    devices = devices_at.get(mark.joint) else return false
    devices.any(((_, seat)) => seat == Seat { line: from.line, mark })
  })
}

// Complains of each valve and pump that's between where another line crosses its own and where the
// two were joined, which is beside a fitting or the tip of a branch that overshoots.
fn unclear_branches(chart: Chart, seated: [Seated]) -> List<Text> {
  seated.filter_map(entry => {
    seat = try entry.seat
    if entry.point.item is :device(_, _) and splits_a_crossing(chart, seat) {
      "{entry.point.label()} could be on either side of a branch. Move it along the pipe"
    } else {
      none
    }
  })
}

fn splits_a_crossing(chart: Chart, seat: Seat) -> Bool {
  reach_m = slant_limit * chart.snap_m
  (marks, station) = (chart.joints.marks[seat.line], seat.mark.station)
  position = chart.shape(seat.line).position_at(station)
  chart.index.crossings_near(seat.line, position, reach_m).any(((own, other)) => {
    is_at_crossing = (own.station - station).abs() <= touching_m
    marks_near(marks[1..marks.size - 1], own.station, reach_m).any(mark => {
      is_their_joint = chart.joints.all[mark.joint].spots()
        .any(spot => spot.line == other.line and (spot.station - other.station).abs() <= reach_m)
      is_their_joint
        and mark != seat.mark
        and (is_at_crossing or is_between(station, mark.station, own.station))
    })
  })
}
