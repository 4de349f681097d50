// Finds the valves and pumps that would shut off nothing. One may be a washout, or it may belong
// between two pipes, one of which was drawn too long. So it's refused unless it names its pipe.
import graph
import ./chart { Chart }
import ./finding { Finding }
import ./joints { Mark, Piece, end_marks, is_between, marks_near, nearer_end }
import ./line_index { Spot }
import ./seating { Seat, Seated }
import ./shortest { Search, Walk }

table Idleness | text: Str {
  past_branch  | "is on a stub just past a branch. Move it, or set its `pipe`"
  in_overlap   | "is where two pipes overlap. Shorten one, or set its `pipe`"
  on_dead_end  | "is on an empty stub that ends near another pipe. Move it, or set its `pipe`"
}

// The joints that have a tap or a tank.
type Served = Set<Size>

// Adds a problem for each one that doesn't name its pipe, and returns a finding for each that does.
pub fn check(chart: Chart, seated: [Seated], edit problems: List<Text>) -> List<Finding> {
  claim problems.size >= old problems.size

  served = Set.of(seated.filter_map(entry => {
    if entry.point.item is :tap(_) | :tank(_) { entry.seat?.mark.joint } else { none }
  }))

  for entry in seated {
    :device(_, none) = entry.point.item else continue
    why = idleness(chart, entry.seat else continue, served) else continue
    problems.push("{entry.point.label()} {why.text}")
  }

  // A map that's refused has no repairs.csv, so the rest needn't be looked at.
  if not problems.is_empty() { return [] }
  seated.filter_map(entry => {
    :device(_, some(_)) = entry.point.item else return none
    idleness(chart, try entry.seat, served).map(_ => Finding.at_point(:idle_device, entry.point))
  })
}

// Why a device at this seat would shut off nothing, if it would.
fn idleness(chart: Chart, seat: Seat, served: Served) -> Idleness? {
  if is_past_branch(chart, seat, served) { return :past_branch }
  if is_in_overlap(chart, seat, served) { return :in_overlap }
  if is_on_dead_end(chart, seat, served) { return :on_dead_end }
  none
}

// Whether a seat is on an empty stub, between a line's loose end and a branch within its reach.
fn is_past_branch(chart: Chart, seat: Seat, served: Served) -> Bool {
  marks = chart.joints.marks[seat.line]
  end = nearer_end(marks, seat.mark.station)
  if not chart.joints.all[end.joint].is_loose_end() { return false }

  nearby = marks_near(marks, end.station, chart.snap_m)
    .sorted_by(mark => (mark.station - end.station).abs())
  branch =
    nearby.find_where(mark => chart.joints.all[mark.joint].spot_count() > 1) else return false
  stub = nearby[..branch]
  stub.has(seat.mark) and leads_nowhere(chart, stub, served)
}

fn is_in_overlap(chart: Chart, seat: Seat, served: Served) -> Bool {
  overlaps_at(chart, seat)
    .any(overlap => overlap.is_bypassed or leads_nowhere(chart, overlap.marks, served))
}

// The tail of a line, past the place where another one starts from it and runs alongside.
data Overlap {
  marks: List<Mark>,
  is_bypassed: Bool,  // The tail's end is joined to the other line too.
}

// The overlaps that a seat is in.
fn overlaps_at(chart: Chart, seat: Seat) -> List<Overlap> {
  (shape, joints) = (chart.shape(seat.line), chart.joints)
  marks = joints.marks[seat.line]
  var overlaps = List<Overlap>()
  for end in end_marks(marks) {
    for beside in chart.passes_near(shape.position_at(end.station)) {
      other = beside.spot.line
      for start in end_marks(joints.marks[other]).flat_map(mark => joints.all[mark.joint].sides) {
        is_in_tail =
          start.line == seat.line and is_between(seat.mark.station, start.station, end.station)
        if other == seat.line or not is_in_tail { continue }

        middle = shape.position_at((start.station + end.station) / 2.0)
        if not chart.passes_near(middle).any(pass => pass.spot.line == other) { continue }
        overlaps.push(Overlap {
          marks: marks.filter(mark => is_between(mark.station, start.station, end.station)),
          is_bypassed: joints.all[end.joint].sides.any(side => side.line == other),
        })
      }
    }
  }

  overlaps
}

// Whether no other line, and no tap or tank, is at any of these marks.
fn leads_nowhere(chart: Chart, marks: [Mark], served: Served) -> Bool {
  marks.all(mark => chart.joints.all[mark.joint].spot_count() == 1 and not served.has(mark.joint))
}

// Whether a device at this seat has only an empty dead end on one side, with a tip near another
// line, which the mapper may have meant to join. The device's own line, and the dead end's, don't
// count as other lines.
fn is_on_dead_end(chart: Chart, seat: Seat, served: Served) -> Bool {
  cut = chart.joints.piece_from(Spot { line: seat.line, station: seat.mark.station })
  (start, end) = chart.joints.marks_of(cut)
  [(start.joint, end.joint), (end.joint, start.joint)].any(((near, far)) => {
    // Such a tip was left loose because a short way leads to the other line, or to its own tap or
    // tank. The device is on that way, so the tip is close by.
    others = close_by(chart, near, cut)
      .flat_map(joint => lines_near_tip(chart, joint))
      .filter(line => line != seat.line)
    if others.is_empty() { return false }

    way_out = graph.first_reachable(
      [near],
      joint => joint == far or served.has(joint),
      joint => neighbors(chart, joint, cut),
    )
    if way_out is not none { return false }

    dead_end = graph.reachable([near], joint => neighbors(chart, joint, cut))
    others.any(line => not dead_end.has(chart.joints.marks[line][0].joint))
  })
}

// If a joint is a loose end, the other lines that are within its reach.
fn lines_near_tip(chart: Chart, joint: Size) -> List<Size> {
  if not chart.joints.all[joint].is_loose_end() { return [] }
  tip = chart.joints.all[joint].ends[0]
  passes = chart.passes_near(chart.position(tip))
  passes.map(pass => pass.spot.line).filter(line => line != tip.line)
}

// The joints that a short way leads to from this one, without passing the cut.
fn close_by(chart: Chart, start: Size, cut: Piece) -> List<Size> {
  var search = Search<Walk>(), joints = List<Size>()
  search.offer(Walk { to: start, length_m: 0.0 })
  while search.next() is some(walk) and walk.length_m <= chart.detour_m() {
    joints.push(walk.to)
    for (piece, to) in chart.joints.exits(walk.to) {
      if piece == cut { continue }
      (first, last) = chart.joints.marks_of(piece)
      search.offer(Walk { to, length_m: walk.length_m + (last.station - first.station) })
    }
  }

  joints
}

fn neighbors(chart: Chart, joint: Size, cut: Piece) -> List<Size> {
  chart.joints.exits(joint).filter(((piece, _)) => piece != cut).map(((_, next)) => next)
}
