// The terms in which the full network is claimed to match the map. None of this runs.
import ./joints { Joints, Piece, has_mark }
import ./network { Network, Node, Pipe }
import ./seating { Seat, Seated }
import ./survey { Line }

// What a node stands for.
pub type Site =
  | joint(Size)
  | beside(joint: Size)                // A tank that has a connector to the joint.
  | behind(joint: Size, device: Size)  // The side of a device that faces away from the joint.
  | stray                              // A point that has no pipe within reach.

// Ties each part of a network to the place on the map that it came from.
pub spec data Plan {
  joints: Joints,
  seated: List<Seated>,
  sites: List<Site>,     // For each node.
  pieces: List<Piece?>,  // For each pipe. A tank's connector has none.
}

pub spec fn joint_at(sites: [Site], node: Size) -> Size? {
  match try sites.get(node) {
    :joint(joint) | :beside(joint) | :behind(joint, _) => joint
    :stray => none
  }
}

pub spec fn is_on_lines(joints: Joints, piece: Piece) -> Bool {
  piece.line < joints.marks.size and 1 <= piece.end < joints.marks[piece.line].size
}

// Each line is cut into pipes at all of its marks, and there's no other pipe but tanks' connectors.
pub spec fn Plan.covers_lines(self, network: Network, lines: [Line]) -> Bool {
  identical(@joints.lengths, lines.map(line => line.shape.length()))
    and @pieces.size == network.pipes.size
    and (every at, pipe in network.pipes {
      if @pieces[at] is some(piece) {
        is_made_of(pipe, lines, @joints, piece)
      } else {
        is_connector(@sites, pipe)
      }
    })
    and every line, marks in @joints.marks {
      every end in 1..marks.size {
        any piece in @pieces { piece is some(it) and it.line == line and it.end == end }
      }
    }
}

pub spec fn is_made_of(pipe: Pipe, lines: [Line], joints: Joints, piece: Piece) -> Bool {
  is_on_lines(joints, piece)
    and piece.line < lines.size
    and pipe.stretches is [stretch]
    and stretch.line_id == lines[piece.line].id
    and identical(stretch.from_m, joints.marks[piece.line][piece.end - 1].station)
    and identical(stretch.to_m, joints.marks[piece.line][piece.end].station)
}

pub spec fn is_connector(sites: [Site], pipe: Pipe) -> Bool {
  sites.get(pipe.to) is some(:joint(joint))
    and sites.get(pipe.from) == :beside(joint)
    and pipe.stretches.is_empty()
}

// Water gets from one joint to another only along a piece of a line that has marks at both.
pub spec fn Plan.keeps_joints_apart(self, network: Network) -> Bool {
  (every link in network.devices { joint_at(@sites, link.from) == joint_at(@sites, link.to) })
    and every at, pipe in network.pipes {
      if @pieces.get(at) is some(some(piece)) {
        is_on_lines(@joints, piece)
          and joint_at(@sites, pipe.from) == @joints.marks[piece.line][piece.end - 1].joint
          and joint_at(@sites, pipe.to) == @joints.marks[piece.line][piece.end].joint
      } else {
        is_connector(@sites, pipe)
      }
    }
}

pub spec fn is_tap(entry: Seated) -> Bool { entry.point.item is :tap(_) }
pub spec fn is_tank(entry: Seated) -> Bool { entry.point.item is :tank(_) }

// Each tap and tank is at the joint where it was seated, and so isn't behind any device there.
pub spec fn Plan.keeps_seats(self, network: Network) -> Bool {
  are_at_seats(@sites, network.taps.map(placed => placed.node), @seated.filter(is_tap))
    and are_at_seats(@sites, network.tanks.map(placed => placed.node), @seated.filter(is_tank))
}

pub spec fn are_at_seats(sites: [Site], nodes: [Size], seated: [Seated]) -> Bool {
  nodes.size == seated.size and every at, node in nodes { is_at_seat(sites, node, seated[at]) }
}

pub spec fn is_at_seat(sites: [Site], node: Size, entry: Seated) -> Bool {
  seat = entry.seat else return sites.get(node) == :stray
  sites.get(node) == :joint(seat.mark.joint)
    or (is_tank(entry) and sites.get(node) == :beside(seat.mark.joint))
}

// No tap's node is below the elevation that was mapped for the tap, or has none.
pub spec fn Plan.keeps_taps_up(self, network: Network) -> Bool {
  are_high_enough(network.nodes, network.taps.map(placed => placed.node), @seated.filter(is_tap))
}

pub spec fn are_high_enough(nodes: [Node], tap_nodes: [Size], taps: [Seated]) -> Bool {
  tap_nodes.size == taps.size and every at, node in tap_nodes {
    nodes.get(node) is some(found) and is_no_lower(found.elevation_m, taps[at].point.elevation_m)
  }
}

pub spec fn is_no_lower(ground_m: F64?, mapped_m: F64?) -> Bool {
  own = mapped_m else return true
  ground_m is some(ground) and not ground < own
}

// The seat of each valve and pump, in order.
pub spec fn device_seats(seated: [Seated]) -> [Seat?] {
  seated.filter(entry => entry.point.item is :device(_, _)).map(entry => entry.seat)
}

pub spec fn is_seated_at(seats: [Seat?], device: Int, seat: Seat) -> Bool {
  seats.get(device) is some(some(own)) and identical(own, seat)
}

// The node is behind this device, or behind a later one that's in series with it at the same seat.
pub spec fn Plan.is_beyond(self, node: Size, device: Int, seat: Seat) -> Bool {
  @sites.get(node) is some(:behind(_, other))
    and other >= device
    and is_seated_at(device_seats(@seated), other, seat)
}

// Every valve and pump is at a mark on a line, and is the only way from the joint there into that
// line. That's the piece that starts at the mark or, at the line's far end, the last piece.
pub spec fn Plan.devices_cut_their_lines(self, network: Network) -> Bool {
  seats = device_seats(@seated)
  seats.size == network.devices.size and every device, place in seats {
    place is some(seat)
      and has_mark(@joints.marks, seat.line, seat.mark)
      and @is_the_only_link(network, device, seat)
      and @guards_its_piece(network, device, seat)
  }
}

// No other device leads to the nodes beyond this one.
pub spec fn Plan.is_the_only_link(self, network: Network, device: Int, seat: Seat) -> Bool {
  every other, link in network.devices {
    (@is_beyond(link.from, device, seat) != @is_beyond(link.to, device, seat)) == (other == device)
  }
}

// The piece of line is attached beyond the device, and no other pipe is.
pub spec fn Plan.guards_its_piece(self, network: Network, device: Int, seat: Seat) -> Bool {
  every at, pipe in network.pipes {
    (from, to) = (@is_beyond(pipe.from, device, seat), @is_beyond(pipe.to, device, seat))
    if @pieces.get(at) is some(some(piece))
        and piece.line == seat.line
        and is_on_lines(@joints, piece) {
      marks = @joints.marks[seat.line]
      from == identical(marks[piece.end - 1], seat.mark)
        and to == (piece.end == marks.size - 1 and identical(marks[piece.end], seat.mark))
    } else {
      not from and not to
    }
  }
}
