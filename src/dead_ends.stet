// Finds the valves and pumps that have only an empty dead end on one side, with a tip near another
// line. The mapper may have meant that tip to be joined.
import graph
import ./chart { Chart }
import ./joints { Piece }
import ./line_index { Spot }
import ./seating { Seat }

// Whether a device at this seat has such a dead end. The device's own line, and the dead end's,
// don't count as other lines.
pub fn is_beside(chart: Chart, seat: Seat, served_joints: Set<Size>) -> Bool {
  cut = chart.joints.piece_from(Spot { line: seat.line, station: seat.mark.station })
  (start, end) = chart.joints.ends_of(cut)
  [(start.joint, end.joint), (end.joint, start.joint)].any(((near, far)) => {
    // Such a tip was left loose because a short way leads to the other line, or to its own tap or
    // tank. The device is on that way, so the tip is close by.
    others = close_by(chart, near, cut)
      .flat_map(joint => lines_near_tip(chart, joint))
      .filter(line => line != seat.line)
    if others.is_empty() { return false }

    way_out = graph.first_reachable(
      [near],
      joint => joint == far or served_joints.has(joint),
      joint => neighbors(chart, joint, cut),
    )
    if way_out is not none { return false }

    dead_end = graph.reachable([near], joint => neighbors(chart, joint, cut))
    others.any(line => not dead_end.has(chart.joints.marks[line][0].joint))
  })
}

// If a joint is a loose end, the other lines that are within its reach.
fn lines_near_tip(chart: Chart, joint: Size) -> List<Size> {
  if not chart.joints.all[joint].is_loose_end() { return [] }
  tip = chart.joints.all[joint].ends[0]
  passes = chart.passes_near(chart.position(tip))
  passes.map(pass => pass.spot.line).filter(line => line != tip.line)
}

// The joints that a short way leads to from this one, without passing the cut.
fn close_by(chart: Chart, start: Size, cut: Piece) -> List<Size> {
  var queue = Heap<(F64, Size)>(), reached = Set<Size>()
  queue.push((0.0, start), (a, b) => a < b)
  while queue.pop((a, b) => a < b) is some((traveled, joint)) and traveled <= chart.detour_m() {
    if not reached.add(joint) { continue }
    for (piece, next) in chart.joints.exits(joint) {
      (from, to) = chart.joints.ends_of(piece)
      if piece != cut {
        queue.push((traveled + (to.station - from.station), next), (a, b) => a < b)
      }
    }
  }

  reached.keys()
}

fn neighbors(chart: Chart, joint: Size, cut: Piece) -> List<Size> {
  chart.joints.exits(joint).filter(((piece, _)) => piece != cut).map(((_, next)) => next)
}
