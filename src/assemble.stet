// Builds the full network: places every point, and cuts the lines into pipes at their joints.
import ./elevation
import ./equipment { Device, Tank }
import ./finding { Finding }
import ./joints { Joints, Piece }
import ./network { Network, Node, Pipe, PlacedDevice, PlacedTank, PlacedTap, Stretch }
import ./plan { Plan, Site }
import ./repair { fittings_are_mapped, repair }
import ./resistance { Dimensions }
import ./rules
import ./seating { Seat, Seated, are_marked, is_well_seated, seat_points }
import ./survey { Line, Survey }
import ./tankless

// The length of the pipe that's added where a tank can't have its node to itself.
const tank_connector_m = 0.1

pub data Assembled { network: Network, findings: List<Finding>, plan: ProofOnly<Plan> }

data Built {
  network: Network,
  pieces: List<Piece?>,  // For each pipe. A tank's connector has none.
  plan: ProofOnly<Plan>,
}

type Layout {
  lines: [Line],
  elevations: [F64?],  // For each joint.
  nodes: List<Node> = [],
  pipes: List<Pipe> = [],
  joint_nodes: Map<Size, Size> = Map(),
  // A device goes between a joint and the rest of its line, which then starts at a new node. This
  // has those nodes, by `key_of` the seat.
  inner_nodes: Map<(Size, u64, Size), Size> = Map(),
  occupied_joints: Set<Size>,  // Those with a tap, and those that a tank has taken.
  sites: ProofOnly<List<Site>> = proof_only([]),
  seats: ProofOnly<List<Seat?>> = proof_only([]),  // Of the devices that have been placed.
}
  claim @sites.size == @nodes.size and @seats.size <= @nodes.size
  claim every joint, node in @joint_nodes { @sites.get(node) == :joint(joint) }
  claim every joint, node in @joint_nodes {
    identical(@nodes.get(node).map(it => it.elevation_m), @elevations.get(joint))
  }
  claim every seat: Seat {
    if @inner_nodes.get(key_of(seat)) is some(node) {
      is_outlet(@sites, @seats, @seats.size, seat, node)
    } else {
      every device in 0..@seats.size { not plan.is_seated_at(@seats, device, seat) }
    }
  }

pub fn assemble(survey: Survey, snap_m: F64) -> Assembled {
  claim if succeeds { rules.has_equipment_of(result.network, survey.points) }
  claim if succeeds {
    identical(result.plan.seated.map(entry => entry.point), survey.points)
      and every entry in result.plan.seated {
        is_well_seated(entry, survey.lines, survey.index(), snap_m)
      }
  }

  claim if succeeds {
    result.plan.covers_lines(result.network, survey.lines)
      and result.plan.keeps_seats(result.network)
  }

  // Lines that merely cross are never joined without a mapped fitting.
  claim if succeeds {
    result.plan.keeps_joints_apart(result.network)
      and result.plan.joints.has_no_bare_crossing()
      and fittings_are_mapped(result.plan.joints, survey.points, survey.index(), snap_m)
  }

  // Each valve and pump is in a pipe, and no pipe runs past one.
  claim if succeeds { result.plan.devices_cut_their_lines(result.network) }

  // No tap's pressure is worked out from below its own elevation.
  claim if succeeds { result.plan.keeps_taps_up(result.network) }

  var repaired = repair(survey, snap_m)
  seating = seat_points(edit repaired.chart)
  (chart, seated) = (repaired.chart, seating.seated)
  proof joints.crossings_have_fittings(chart.joints)
  var built = build(survey.lines, chart.joints, seated)
  offers = elevation.offers_from_vertices(chart, built.network.pipes, built.pieces)
  elevation.estimate_missing(edit built.network, offers)
  findings = repaired.findings + seating.findings + tankless.findings(chart, seated)
  Assembled { network: built.network, findings, plan: built.plan }
}

fn build(lines: [Line], joints: Joints, seated: [Seated]) -> Built {
  proved require identical(joints.lengths, lines.map(line => line.shape.length()))
  proved require are_marked(seated, joints)
  proved require every entry in seated {
    if entry.point.item is :device(_, _) { entry.seat is not none }
  }

  claim rules.has_equipment_of(result.network, seated.map(entry => entry.point))
  claim identical(result.plan.joints, joints) and identical(result.plan.seated, seated)
  claim result.plan.covers_lines(result.network, lines)
  claim result.plan.keeps_joints_apart(result.network)
  claim result.plan.keeps_seats(result.network)
  claim result.plan.keeps_taps_up(result.network)
  claim result.plan.devices_cut_their_lines(result.network)

  tap_seats =
    seated.filter_map(entry => if entry.point.item is :tap(_) { entry.seat } else { none })
  elevations = elevation.at_joints(lines, joints, seated)
  var layout = Layout {
    lines,
    elevations,
    occupied_joints: Set.of(tap_seats.map(seat => seat.mark.joint)),
  }

  var tanks = List<PlacedTank>(), taps = List<PlacedTap>(), devices = List<PlacedDevice>()
  spec points = seated.map(entry => entry.point)
  for at, entry in seated {
    invariant identical(tanks.map(placed => placed.tank), points[..at].filter_map(rules.tank_at))
    invariant identical(taps.map(placed => placed.tap), points[..at].filter_map(rules.tap_at))
    invariant identical(devices.map(link => link.device), points[..at].filter_map(rules.device_at))
    invariant identical(layout.lines, lines) and layout.has_only_connectors()
    invariant plan.are_at_seats(
      layout.sites,
      taps.map(placed => placed.node),
      seated[..at].filter(plan.is_tap),
    )
    invariant plan.are_at_seats(
      layout.sites,
      tanks.map(placed => placed.node),
      seated[..at].filter(plan.is_tank),
    )
    invariant identical(layout.elevations, elevations)
    invariant plan.are_high_enough(
      layout.nodes,
      taps.map(placed => placed.node),
      seated[..at].filter(plan.is_tap),
    )
    invariant identical(layout.seats, plan.device_seats(seated[..at]))
    invariant are_in_series(layout.sites, layout.seats, devices)

    match entry.point.item {
      :tank(tank) => tanks.push(PlacedTank { node: layout.place_tank(entry), tank })
      :tap(tap) => taps.push(PlacedTap { node: layout.place(entry), tap })
      :device(device, _) => devices.push(layout.place_device(entry, device))
      :fitting(_) => _ = layout.place(entry)
    }
  }

  pieces = layout.cut_lines(joints)
  Built {
    plan: proof_only(Plan { joints, seated, sites: layout.sites, pieces }),
    network: Network { nodes: layout.nodes, pipes: layout.pipes, tanks, taps, devices },
    pieces,
  }
}

// Nodes have only been added.
spec fn Layout.adds_to(self, before: Layout) -> Bool {
  before.sites.is_prefix_of(@sites) and before.nodes.is_prefix_of(@nodes)
}

spec fn Layout.has_only_connectors(self) -> Bool {
  every pipe in @pipes { plan.is_connector(@sites, pipe) }
}

// The node is where a line leaves a seat once this many devices are placed: behind the last one at
// that seat, or else at the joint.
spec fn is_outlet(sites: [Site], seats: [Seat?], count: Int, seat: Seat, node: Size) -> Bool {
  match sites.get(node) {
    some(:joint(joint)) => joint == seat.mark.joint
      and every device in 0..count { not plan.is_seated_at(seats, device, seat) }
    some(:behind(joint, last)) => joint == seat.mark.joint
      and last < count
      and plan.is_seated_at(seats, last, seat)
      and every device in last + 1..count { not plan.is_seated_at(seats, device, seat) }
    else => false
  }
}

spec fn are_in_series(sites: [Site], seats: [Seat?], devices: [PlacedDevice]) -> Bool {
  seats.size == devices.size and every device, link in devices {
    is_in_series(sites, seats, device, link.from, link.to)
      or is_in_series(sites, seats, device, link.to, link.from)
  }
}

spec fn is_in_series(sites: [Site], seats: [Seat?], device: Int, outer: Size, inner: Size) -> Bool {
  some(some(seat)) = seats.get(device) else return false
  is_outlet(sites, seats, device, seat, outer)
    and sites.get(inner) is some(:behind(joint, own))
    and joint == seat.mark.joint
    and own == device
}

// Returns the point's node.
fn Layout.place(edit self, entry: Seated) -> Size {
  claim @adds_to(old self)
  claim @sites.get(result)
    == if entry.seat is some(seat) { :joint(seat.mark.joint) } else { :stray }
  claim @nodes.get(result) is some(node)
    and if entry.seat is some(seat) {
      identical(some(node.elevation_m), @elevations.get(seat.mark.joint))
    } else {
      identical(node.elevation_m, entry.point.elevation_m)
    }

  point = entry.point
  if entry.seat is some(seat) { return @joint_node(seat) }
  @add(Node { position: point.position, elevation_m: point.elevation_m }, proof_only(:stray))
}

// A tank's elevation isn't given to its node, since it may stand on a tower.
fn Layout.place_tank(edit self, entry: Seated) -> Size {
  claim @adds_to(old self)
  claim if plan.is_tank(entry) { plan.is_at_seat(@sites, result, entry) }
  claim if (old self).has_only_connectors() { @has_only_connectors() }

  own = Node { position: entry.point.position }
  seat = entry.seat else return @add(own, proof_only(:stray))
  to = @joint_node(seat)
  if @occupied_joints.add(seat.mark.joint) { return to }

  from = @add(own, proof_only(:beside(seat.mark.joint)))
  dimensions = dimensions_of(@lines[seat.line], tank_connector_m)
  @pipes.push(Pipe { from, to, dimensions, stretches: [] })
  from
}

fn Layout.place_device(edit self, entry: Seated, device: Device) -> PlacedDevice {
  proved require entry.seat is not none
  claim @adds_to(old self)
  claim identical(@seats, old @seats + [entry.seat])
  claim is_in_series(@sites, @seats, @seats.size - 1, result.from, result.to)
    or is_in_series(@sites, @seats, @seats.size - 1, result.to, result.from)

  seat = entry.seat else panic("a valve or a pump with no seat was refused")
  joint = @nodes[@place(entry)]
  own = Node { ..joint, elevation_m: entry.point.elevation_m else joint.elevation_m }
  inner = @add(own, proof_only(:behind(seat.mark.joint, @seats.size)))
  outer = @inner_node(seat)
  @inner_nodes[key_of(seat)] = inner
  @seats = proof_only(@seats + [entry.seat])

  line = @lines[seat.line]
  is_at_far_end = seat.mark.station == line.shape.length()
  is_reversed = device.mechanism is :pump(pump) and pump.is_reversed
  (from, to) = if is_at_far_end == is_reversed { (outer, inner) } else { (inner, outer) }
  PlacedDevice { from, to, diameter_mm: line.diameter_mm, device }
}

// Returns the piece of line that each pipe is made of.
fn Layout.cut_lines(edit self, joints: Joints) -> List<Piece?> {
  proved require @has_only_connectors()
  claim @adds_to(old self)
  claim @has_laid(joints, result)
  claim every line, marks in joints.marks { has_pieces(result, line, marks.size) }

  var pieces: List<Piece?> = @pipes.map(_ => none)
  for line, marks in joints.marks {
    invariant @adds_to(old self) and @has_laid(joints, pieces)

    for end in 1..marks.size {
      invariant @adds_to(old self) and @has_laid(joints, pieces)
      invariant has_pieces(pieces, line, end)

      piece = Piece { line, end }
      pipe = @pipe_for(joints, piece)
      @pipes.push(pipe)
      pieces.push(piece)
    }
  }

  pieces
}

fn Layout.pipe_for(edit self, joints: Joints, piece: Piece) -> Pipe {
  claim @adds_to(old self)
  claim @is_laid(result, joints, piece)

  (line, marks) = (piece.line, joints.marks[piece.line])
  (start, end) = (Seat { line, mark: marks[piece.end - 1] }, Seat { line, mark: marks[piece.end] })
  from = @inner_node(start)
  to = if piece.end == marks.size - 1 { @inner_node(end) } else { @joint_node(end) }
  stretch = Stretch { line_id: @lines[line].id, from_m: start.mark.station, to_m: end.mark.station }
  dimensions = dimensions_of(@lines[line], stretch.to_m - stretch.from_m)
  Pipe { from, to, dimensions, stretches: [stretch] }
}

spec fn has_pieces(pieces: [Piece?], line: Int, mark_count: Int) -> Bool {
  every end in 1..mark_count {
    any piece in pieces { piece is some(it) and it.line == line and it.end == end }
  }
}

spec fn Layout.has_laid(self, joints: Joints, pieces: [Piece?]) -> Bool {
  pieces.size == @pipes.size and every at, pipe in @pipes {
    if pieces[at] is some(piece) {
      @is_laid(pipe, joints, piece)
    } else {
      plan.is_connector(@sites, pipe)
    }
  }
}

spec fn Layout.is_laid(self, pipe: Pipe, joints: Joints, piece: Piece) -> Bool {
  if not plan.is_made_of(pipe, @lines, joints, piece) { return false }
  (line, marks) = (piece.line, joints.marks[piece.line])
  is_outlet(@sites, @seats, @seats.size, Seat { line, mark: marks[piece.end - 1] }, pipe.from)
    and if piece.end == marks.size - 1 {
      is_outlet(@sites, @seats, @seats.size, Seat { line, mark: marks[piece.end] }, pipe.to)
    } else {
      @sites.get(pipe.to) == :joint(marks[piece.end].joint)
    }
}

fn Layout.joint_node(edit self, seat: Seat) -> Size {
  claim @adds_to(old self) and @sites.get(result) == :joint(seat.mark.joint)

  joint = seat.mark.joint
  if @joint_nodes.get(joint) is some(node) { return node }
  position = @lines[seat.line].shape.position_at(seat.mark.station)
  node = @add(Node { position, elevation_m: @elevations[joint] }, proof_only(:joint(joint)))
  @joint_nodes[joint] = node
  node
}

fn Layout.inner_node(edit self, seat: Seat) -> Size {
  claim @adds_to(old self) and is_outlet(@sites, @seats, @seats.size, seat, result)

  @inner_nodes.get(key_of(seat)) else @joint_node(seat)
}

fn Layout.add(edit self, node: Node, site: ProofOnly<Site>) -> Size {
  @nodes.push(node)
  @sites = proof_only(@sites + [site])
  @nodes.size - 1
}

fn key_of(seat: Seat) -> (Size, u64, Size) {
  (seat.line, seat.mark.station.bits(), seat.mark.joint)
}

fn dimensions_of(line: Line, length_m: F64) -> Dimensions {
  Dimensions { length_m, diameter_mm: line.diameter_mm, roughness: line.roughness }
}
