// Builds the full network: places every point, and cuts the lines into pipes at their joints.
import ./elevation
import ./equipment { Device, Tank }
import ./joints { Joints }
import ./network { Network, Node, Pipe, PlacedDevice, PlacedTank, PlacedTap, Stretch }
import ./repair { Finding, repair }
import ./resistance { Dimensions }
import ./rules
import ./seating { Seat, Seated, seat_points }
import ./survey { Line, Survey }

// The length of the pipe that's added where a tank can't have its node to itself.
const tank_connector_m = 0.1

// The simulator wants a diameter even for a valve that's in no pipe.
const stray_valve_mm = 100.0

pub data Assembled { network: Network, findings: List<Finding> }

type Layout {
  lines: [Line],
  nodes: List<Node> = [],
  pipes: List<Pipe> = [],
  joint_nodes: Map<Size, Size> = Map(),
  // A device goes between a joint and the rest of its line, which then starts at a new node. This
  // has those nodes, by `key_of` the seat.
  inner_nodes: Map<(Size, u64), Size> = Map(),
  occupied_joints: Set<Size>,  // Those with a tap, and those that a tank has taken.
}

pub fn assemble(survey: Survey, snap_m: F64) -> Assembled {
  claim if succeeds { rules.has_equipment_of(result.network, survey.points) }

  index = survey.index()
  var repaired = repair(survey, index, snap_m)
  seated = seat_points(survey, index, edit repaired.joints, snap_m)
  var network = build(survey.lines, repaired.joints, seated)
  elevation.estimate_missing(edit network)
  Assembled { network, findings: repaired.findings }
}

fn build(lines: [Line], joints: Joints, seated: [Seated]) -> Network {
  claim rules.has_equipment_of(result, seated.map(entry => entry.point))

  tap_seats =
    seated.filter_map(entry => if entry.point.item is :tap(_) { entry.seat } else { none })
  var layout = Layout { lines, occupied_joints: Set.of(tap_seats.map(seat => seat.mark.joint)) }
  var tanks = List<PlacedTank>(), taps = List<PlacedTap>(), devices = List<PlacedDevice>()
  spec points = seated.map(entry => entry.point)
  for at, entry in seated {
    invariant identical(tanks.map(placed => placed.tank), points[..at].filter_map(rules.tank_at))
    invariant identical(taps.map(placed => placed.tap), points[..at].filter_map(rules.tap_at))
    invariant identical(devices.map(link => link.device), points[..at].filter_map(rules.device_at))

    match entry.point.item {
      :tank(tank) => tanks.push(PlacedTank { node: layout.place_tank(entry), tank })
      :tap(tap) => taps.push(PlacedTap { node: layout.place(entry), tap })
      :device(device, _) => devices.push(layout.place_device(entry, device))
      :fitting(_) => _ = layout.place(entry)
    }
  }

  layout.cut_lines(joints)
  Network { nodes: layout.nodes, pipes: layout.pipes, tanks, taps, devices }
}

// Returns the point's node, which takes the point's elevation if it has one.
fn Layout.place(edit self, entry: Seated) -> Size {
  point = entry.point
  node = if entry.seat is some(seat) {
    @joint_node(seat)
  } else {
    @add(Node { position: point.position })
  }

  if point.elevation_m is not none { @nodes[node].elevation_m = point.elevation_m }
  node
}

// A tank's elevation isn't given to its node, since it may stand on a tower.
fn Layout.place_tank(edit self, entry: Seated) -> Size {
  own = Node { position: entry.point.position }
  seat = entry.seat else return @add(own)
  to = @joint_node(seat)
  if @occupied_joints.add(seat.mark.joint) { return to }

  from = @add(own)
  dimensions = dimensions_of(@lines[seat.line], tank_connector_m)
  @pipes.push(Pipe { from, to, dimensions, stretches: [] })
  from
}

fn Layout.place_device(edit self, entry: Seated, device: Device) -> PlacedDevice {
  node = @place(entry)
  inner = @add(@nodes[node])
  seat = entry.seat
    else return PlacedDevice { from: node, to: inner, diameter_mm: stray_valve_mm, device }
  outer = @inner_node(seat)
  @inner_nodes[key_of(seat)] = inner

  line = @lines[seat.line]
  is_at_far_end = seat.mark.station == line.shape.length()
  is_reversed = device.mechanism is :pump(pump) and pump.is_reversed
  (from, to) = if is_at_far_end == is_reversed { (outer, inner) } else { (inner, outer) }
  PlacedDevice { from, to, diameter_mm: line.diameter_mm, device }
}

fn Layout.cut_lines(edit self, joints: Joints) {
  for line, marks in joints.marks {
    for at in 1..marks.size {
      (start, end) = (Seat { line, mark: marks[at - 1] }, Seat { line, mark: marks[at] })
      from = @inner_node(start)
      to = if at == marks.size - 1 { @inner_node(end) } else { @joint_node(end) }
      stretch = Stretch {
        line_id: @lines[line].id,
        from_m: start.mark.station,
        to_m: end.mark.station,
      }

      dimensions = dimensions_of(@lines[line], stretch.to_m - stretch.from_m)
      @pipes.push(Pipe { from, to, dimensions, stretches: [stretch] })
    }
  }
}

fn Layout.joint_node(edit self, seat: Seat) -> Size {
  vertex = @lines[seat.line].shape.at(seat.mark.station)
  node = @joint_nodes.get(seat.mark.joint) else @add(Node { position: vertex.position })
  @joint_nodes[seat.mark.joint] = node
  if @nodes[node].elevation_m is none { @nodes[node].elevation_m = vertex.elevation_m }
  node
}

fn Layout.inner_node(edit self, seat: Seat) -> Size {
  @inner_nodes.get(key_of(seat)) else @joint_node(seat)
}

fn Layout.add(edit self, node: Node) -> Size {
  @nodes.push(node)
  @nodes.size - 1
}

fn key_of(seat: Seat) -> (Size, u64) { (seat.line, seat.mark.station.bits()) }

fn dimensions_of(line: Line, length_m: F64) -> Dimensions {
  Dimensions { length_m, diameter_mm: line.diameter_mm, roughness: line.roughness }
}
