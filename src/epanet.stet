// Writes a network as an EPANET input file. Flows are in cubic meters a day, so that three decimal
// places give each demand exactly.
import ./frame { Frame }
import ./names { Names }
import ./network { Network, Node }

type CubicMeters = Decimal(3)

const daily_m3_per_lps = 86.4
const max_comment_bytes = 100  // EPANET refuses very long lines.

// How many decimal places are written. Other numbers are written exactly.
pub data Places { meters: Int = 3, diameter: Int = 4, duty: Int = 4 }

pub fn Places.with_extra(count: Int) -> Places {
  usual = Places {}
  Places {
    meters: usual.meters + count,
    diameter: usual.diameter + count,
    duty: usual.duty + count,
  }
}

// One column of a row. Any of these characters would shift the columns after it.
type Cell = Text
  where not it.is_empty() and not it.has(' ') and not it.has('\n') and not it.has(';')

// The file begins with a table of junctions that has exactly these demands, in liters a day. It's
// left out if there are none.
pub spec fn lists_demands(file: [u8], demands: [Int]) -> Bool {
  if demands.is_empty() { return true }
  lines = file.parts('\n')
  lines.size > demands.size + 2
    and lines[0] == "[JUNCTIONS]"
    and lines[1] == ";ID Elevation Demand"
    and (every at, liters in demands { has_demand(lines[at + 2], liters) })
    and lines[demands.size + 2].is_empty()
}

// The row's third column has this many liters, as cubic meters.
pub spec fn has_demand(row: [u8], liters: Int) -> Bool {
  cells = row.parts(' ')
  cells.size >= 3 and cells[2] == fixed_point_text(liters, 3)
}

pub fn format(
  network: Network,
  names: Names,
  frame: Frame,
  headloss: Str,
  places: Places = Places {},
) -> Text {
  claim lists_demands(result, network.junctions().values())

  devices = device_rows(network, names, places)
  nodes = network.junctions().keys() + network.tanks.map(placed => placed.node)
  coordinates =
    nodes.map(node => "{names.node(node)} {frame.format(network.nodes[node].position).join(" ")}")
  rest = [
    section(
      "TANKS",
      "ID Elevation InitLevel MinLevel MaxLevel Diameter MinVol",
      tank_rows(network, names),
    ),
    section("PIPES", "ID Node1 Node2 Length Diameter Roughness", pipe_rows(network, names, places)),
    section("PUMPS", "ID Node1 Node2 Parameters", devices.pumps),
    section("VALVES", "ID Node1 Node2 Diameter Type Setting", devices.valves),
    section("STATUS", "ID Status", devices.statuses),
    section("CURVES", "ID Flow Head", devices.curves),
    section("OPTIONS", "Option Value", ["Units CMD", "Headloss {headloss}"]),
    section("COORDINATES", "Node X Y", coordinates),
    "[END]\n",
  ].join("")

  with_junctions(network, names, places, rest)
}

// The network that the simulator reads from the file, in which some numbers are rounded.
pub fn as_written(take network: Network, places: Places = Places {}) -> Network {
  for edit node in network.nodes {
    node.elevation_m = node.elevation_m.map(meters => rounded(meters, places.meters))
  }

  for edit pipe in network.pipes {
    pipe.dimensions.length_m = rounded(pipe.dimensions.length_m, places.meters)
    pipe.dimensions.diameter_mm = rounded(pipe.dimensions.diameter_mm, places.diameter)
  }

  for edit link in network.devices {
    if edit link.device.mechanism is :pump(pump) {
      pump.flow_lps = rounded(pump.flow_lps * daily_m3_per_lps, places.duty) / daily_m3_per_lps
    }
  }

  network
}

fn rounded(value: F64, places: Int) -> F64 {
  value.to_fixed(places).to_float() else panic("a network's numbers are finite")
}

fn with_junctions(network: Network, names: Names, places: Places, rest: Str) -> Text {
  claim lists_demands(result, network.junctions().values())

  junctions = network.junctions()
  rows = junctions.map(
    (node, liters) => junction_row(names.node(node), network.nodes[node], liters, places)
  )
  prove every at, liters in junctions.values() { has_demand(rows[at], liters) }
  file = section("JUNCTIONS", "ID Elevation Demand", rows) + rest
  proof section_splits(file, "[JUNCTIONS]", ";ID Elevation Demand", rows, rest)
  file
}

fn section(title: Str, columns: Str, rows: [Text]) -> Text {
  if rows.is_empty() { "" } else { "[{title}]\n;{columns}\n{rows.join("\n")}\n\n" }
}

fn comment(id: Str) -> Text { ";{id.first_bytes(max_comment_bytes)}" }

fn junction_row(name: Cell, node: Node, liters: Int, places: Places) -> Text {
  claim has_demand(result, liters) and not result.has('\n')

  elevation: Cell = node.elevation_m.map(meters => meters.to_fixed(places.meters)) else "0"
  demand: Cell = CubicMeters.units(liters).text()
  row = "{name} {elevation} {demand}"
  proof parts_join(name, ' ', elevation)
  proof parts_join(name.bytes + [' '] + elevation.bytes, ' ', demand)
  if node.elevation_m is none {
    proof parts_join(row, ' ', ";elevation unknown")
    "{row} ;elevation unknown"
  } else if node.is_elevation_estimated {
    proof parts_join(row, ' ', ";elevation estimated")
    "{row} ;elevation estimated"
  } else {
    row
  }
}

fn tank_rows(network: Network, names: Names) -> List<Text> {
  network.tanks.map(placed => {
    tank = placed.tank
    levels = "{tank.level_m} 0 {tank.height_m}"
    "{names.node(placed.node)} {tank.elevation_m} {levels} {tank.diameter_m} 0 {comment(tank.id)}"
  })
}

fn pipe_rows(network: Network, names: Names, places: Places) -> List<Text> {
  List.filled_by(network.pipes.size, at => {
    pipe = network.pipes[at]
    ends = "{names.node(pipe.from)} {names.node(pipe.to)}"
    size = "{pipe.dimensions.length_m.to_fixed(places.meters)} {pipe.dimensions.diameter_mm.to_fixed(places.diameter)}"
    "{names.pipes[at]} {ends} {size} {pipe.dimensions.roughness}"
  })
}

data DeviceRows {
  pumps: List<Text> = [],
  valves: List<Text> = [],
  statuses: List<Text> = [],
  curves: List<Text> = [],
}

fn device_rows(network: Network, names: Names, places: Places) -> DeviceRows {
  var rows = DeviceRows {}
  for at, link in network.devices {
    name = names.devices[at]
    start = "{name} {names.node(link.from)} {names.node(link.to)}"
    note = comment(link.device.id)
    match link.device.mechanism {
      :valve(valve) =>
        rows.valves.push("{start} {link.diameter_mm} TCV {valve.loss_coefficient} {note}")
      :pump(pump) => {
        rows.pumps.push("{start} HEAD {name} {note}")
        rows.curves.push(
          "{name} {(pump.flow_lps * daily_m3_per_lps).to_fixed(places.duty)} {pump.head_m}"
        )
      }
    }

    if link.device.is_closed { rows.statuses.push("{name} Closed") }
  }

  rows
}

// A section reads back line by line, whatever follows it.
proof fn section_splits(file: [u8], title: [u8], columns: [u8], rows: [Text], rest: [u8]) {
  require not title.has('\n'), not columns.has('\n'), every row in rows { not row.has('\n') }
  require rows.size == 0 or file == title + "\n" + columns + "\n" + rows.join("\n") + "\n\n" + rest
  claim if rows.size > 0 {
    lines = file.parts('\n')
    lines.size > rows.size + 2
      and lines[0] == title
      and lines[1] == columns
      and (every at, row in rows { lines[at + 2] == row })
      and lines[rows.size + 2].is_empty()
  }

  join_splits(rows)
  parts_join([], '\n', rest)
  parts_join(rows.join("\n"), '\n', "\n" + rest)
  parts_join(title, '\n', columns + "\n" + rows.join("\n") + "\n\n" + rest)
}

proof fn join_splits(rows: [Text]) {
  require every row in rows { not row.has('\n') }
  claim if rows.size > 0 {
    rows.join("\n").parts('\n').size == rows.size
      and every at, row in rows { rows.join("\n").parts('\n')[at] == row }
  }

  if rows.size > 1 { join_splits(rows[..rows.size - 1]) }
}
