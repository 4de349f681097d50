// Finds the valves and pumps that have only an empty dead end on one side, with a tip near another
// line. The mapper may have meant that tip to be joined.
import graph
import ./joints { Joints, Piece }
import ./line_index { LineIndex, Spot }
import ./repair { detour_limit }
import ./seating { Seat }
import ./survey { Line }

pub data DeadEnds {
  lines: [Line],
  index: read LineIndex,
  joints: read Joints,
  served_joints: read Set<Size>,  // Those with a tap or a tank.
  snap_m: F64,
}

// Whether a device at this seat has such a dead end. The device's own line, and the dead end's,
// don't count as other lines.
pub fn DeadEnds.is_beside(self, seat: Seat) -> Bool {
  cut = @joints.piece_from(Spot { line: seat.line, station: seat.mark.station })
  (start, end) = @joints.ends_of(cut)
  [(start.joint, end.joint), (end.joint, start.joint)].any(((near, far)) => {
    // Such a tip was left loose because a short way leads to the other line, or to its own tap or
    // tank. The device is on that way, so the tip is close by.
    others = @close_by(near, cut)
      .flat_map(joint => @lines_near_tip(joint))
      .filter(line => line != seat.line)
    if others.is_empty() { return false }

    way_out = graph.first_reachable(
      [near],
      joint => joint == far or @served_joints.has(joint),
      joint => @neighbors(joint, cut),
    )
    if way_out is not none { return false }

    dead_end = graph.reachable([near], joint => @neighbors(joint, cut))
    others.any(line => not dead_end.has(@joints.marks[line][0].joint))
  })
}

// If a joint is a loose end, the other lines that are within its reach.
fn DeadEnds.lines_near_tip(self, joint: Size) -> List<Size> {
  if not @joints.all[joint].is_loose_end() { return [] }
  tip = @joints.all[joint].ends[0]
  passes = @index.passes_near(@lines[tip.line].shape.at(tip.station).position, @snap_m)
  passes.map(pass => pass.spot.line).filter(line => line != tip.line)
}

// The joints that a short way leads to from this one, without passing the cut.
fn DeadEnds.close_by(self, start: Size, cut: Piece) -> List<Size> {
  var queue = Heap<(F64, Size)>(), reached = Set<Size>()
  queue.push((0.0, start), (a, b) => a < b)
  while queue.pop((a, b) => a < b) is some((traveled, joint))
      and traveled <= detour_limit * @snap_m {
    if not reached.add(joint) { continue }
    for (piece, next) in @joints.exits(joint) {
      (from, to) = @joints.ends_of(piece)
      if piece != cut {
        queue.push((traveled + (to.station - from.station), next), (a, b) => a < b)
      }
    }
  }

  reached.keys()
}

fn DeadEnds.neighbors(self, joint: Size, cut: Piece) -> List<Size> {
  @joints.exits(joint).filter(((piece, _)) => piece != cut).map(((_, next)) => next)
}
