// Writes a network as an EPANET input file. Flows are in cubic meters a day, so that three decimal
// places give each demand exactly.
import ./frame { Frame }
import ./names { Names }
import ./network { Network }

type CubicMeters = Decimal(3)

const daily_m3_per_lps = 86.4
const max_comment_bytes = 100  // EPANET refuses very long lines.

pub fn format(network: Network, names: Names, frame: Frame, headloss: Str) -> Text {
  devices = device_rows(network, names)
  nodes = network.junctions().keys() + network.tanks.map(placed => placed.node)
  coordinates =
    nodes.map(node => "{names.node(node)} {frame.format(network.nodes[node].position).join(" ")}")
  [
    section("JUNCTIONS", "ID Elevation Demand", junction_rows(network, names)),
    section(
      "TANKS",
      "ID Elevation InitLevel MinLevel MaxLevel Diameter MinVol",
      tank_rows(network, names),
    ),
    section("PIPES", "ID Node1 Node2 Length Diameter Roughness", pipe_rows(network, names)),
    section("PUMPS", "ID Node1 Node2 Parameters", devices.pumps),
    section("VALVES", "ID Node1 Node2 Diameter Type Setting", devices.valves),
    section("STATUS", "ID Status", devices.statuses),
    section("CURVES", "ID Flow Head", devices.curves),
    section("OPTIONS", "Option Value", ["Units CMD", "Headloss {headloss}"]),
    section("COORDINATES", "Node X Y", coordinates),
    "[END]\n",
  ].join("")
}

fn section(title: Str, columns: Str, rows: [Text]) -> Text {
  if rows.is_empty() { "" } else { "[{title}]\n;{columns}\n{rows.join("\n")}\n\n" }
}

fn comment(id: Str) -> Text { ";{id.first_bytes(max_comment_bytes)}" }

fn junction_rows(network: Network, names: Names) -> List<Text> {
  network.junctions().map((node, liters) => {
    demand = CubicMeters.units(liters).text()
    note = if network.nodes[node].is_elevation_estimated { " ;elevation estimated" } else { "" }
    match network.nodes[node].elevation_m {
      some(meters) => "{names.node(node)} {meters.to_fixed(3)} {demand}{note}"
      none => "{names.node(node)} 0 {demand} ;elevation unknown"
    }
  })
}

fn tank_rows(network: Network, names: Names) -> List<Text> {
  network.tanks.map(placed => {
    tank = placed.tank
    levels = "{tank.level_m} 0 {tank.height_m}"
    "{names.node(placed.node)} {tank.elevation_m} {levels} {tank.diameter_m} 0 {comment(tank.id)}"
  })
}

fn pipe_rows(network: Network, names: Names) -> List<Text> {
  List.filled_by(network.pipes.size, at => {
    pipe = network.pipes[at]
    ends = "{names.node(pipe.from)} {names.node(pipe.to)}"
    size = "{pipe.dimensions.length_m.to_fixed(3)} {pipe.dimensions.diameter_mm.to_fixed(4)}"
    "{names.pipes[at]} {ends} {size} {pipe.dimensions.roughness}"
  })
}

data DeviceRows {
  pumps: List<Text> = [],
  valves: List<Text> = [],
  statuses: List<Text> = [],
  curves: List<Text> = [],
}

fn device_rows(network: Network, names: Names) -> DeviceRows {
  var rows = DeviceRows {}
  for at, link in network.devices {
    name = names.devices[at]
    start = "{name} {names.node(link.from)} {names.node(link.to)}"
    note = comment(link.device.id)
    match link.device.mechanism {
      :valve(valve) =>
        rows.valves.push("{start} {link.diameter_mm} TCV {valve.loss_coefficient} {note}")
      :pump(pump) => {
        rows.pumps.push("{start} HEAD {name} {note}")
        rows.curves.push("{name} {(pump.flow_lps * daily_m3_per_lps).to_fixed(4)} {pump.head_m}")
      }
    }

    if link.device.is_closed { rows.statuses.push("{name} Closed") }
  }

  rows
}
