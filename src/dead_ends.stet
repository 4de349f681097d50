// Finds the valves and pumps that have only an empty dead end on one side, with a tip near another
// line. The mapper may have meant that tip to be joined.
import graph
import ./joints { Joints, Piece }
import ./line_index { LineIndex, Spot }
import ./repair { detour_limit }
import ./seating { Seat }
import ./survey { Line }

pub type DeadEnds {
  joints: read Joints,
  served_joints: Set<Size>,     // Those with a tap or a tank.
  tips: Map<Size, List<Size>>,  // For each loose end that's near other lines, those lines.
  near_tips: Set<Size>,         // The joints that are a short way from those.
}

pub fn DeadEnds.new(
  lines: [Line],
  index: LineIndex,
  joints: Joints,
  take served_joints: Set<Size>,
  snap_m: F64,
) -> DeadEnds {
  var tips = Map<Size, List<Size>>()
  for number, joint in joints.all {
    if not joint.is_loose_end() or served_joints.has(number) { continue }
    tip = joint.ends[0]
    passes = index.passes_near(lines[tip.line].shape.at(tip.station).position, snap_m)
    others = passes.map(pass => pass.spot.line).filter(line => line != tip.line)
    if not others.is_empty() { tips[number] = others }
  }

  // Such an end was left loose because a short way leads to the other line, or to its own tap or
  // tank. A device that shuts it off is on that way, so there's no need to search from the others.
  near_tips = joints_within(joints, tips.keys(), detour_limit * snap_m)
  DeadEnds { joints, served_joints, tips, near_tips }
}

// Whether a device at this seat has such a dead end. The device's own line, and the dead end's,
// don't count as other lines.
pub fn DeadEnds.is_beside(self, seat: Seat) -> Bool {
  cut = @joints.piece_from(Spot { line: seat.line, station: seat.mark.station })
  (start, end) = @joints.ends_of(cut)
  [(start.joint, end.joint), (end.joint, start.joint)].any(((near, far)) => {
    if not @near_tips.has(near) { return false }
    way_out = graph.first_reachable(
      [near],
      joint => joint == far or @served_joints.has(joint),
      joint => @neighbors(joint, cut),
    )
    if way_out is not none { return false }

    dead_end = graph.reachable([near], joint => @neighbors(joint, cut))
    dead_end.any(joint => {
      lines = @tips.get(joint) else return false
      lines.any(line => line != seat.line and not dead_end.has(@joints.marks[line][0].joint))
    })
  })
}

fn DeadEnds.neighbors(self, joint: Size, cut: Piece) -> List<Size> {
  @joints.exits(joint).filter(((piece, _)) => piece != cut).map(((_, next)) => next)
}

// The joints that are within this distance of a start, along the lines.
fn joints_within(joints: Joints, starts: [Size], limit_m: F64) -> Set<Size> {
  var queue = Heap<(F64, Size)>(), reached = Set<Size>()
  for start in starts { queue.push((0.0, start), (a, b) => a < b) }

  while queue.pop((a, b) => a < b) is some((traveled, joint)) and traveled <= limit_m {
    if not reached.add(joint) { continue }
    for (piece, next) in joints.exits(joint) {
      (start, end) = joints.ends_of(piece)
      queue.push((traveled + (end.station - start.station), next), (a, b) => a < b)
    }
  }

  reached
}
