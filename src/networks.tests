// Builds networks for tests.
import vectors { vec2 }
import ./equipment { Device, Pump, Tank, Tap, Valve }
import ./network { Network, Node, Pipe, PlacedDevice, PlacedTank, PlacedTap, Stretch }
import ./resistance { Dimensions, Formula }

// With few nodes, generated networks often have loops and parallel runs.
pub type SmallNode = Int where 0 <= it <= 9

pub type Part =
  | pipe(from: SmallNode, to: SmallNode, meters: Meters)
  | valve(from: SmallNode, to: SmallNode)
  | closed_valve(from: SmallNode, to: SmallNode)
  | pump(from: SmallNode, to: SmallNode)
  | tank(SmallNode)
  | tap(node: SmallNode, liters: u16)

pub type Meters = Int where 1 <= it <= 200

// Each part's id is its position in the list. A tap or a second tank at a tank's node is left out,
// since no map gives such a network.
pub fn network_of(parts: [Part]) -> Network {
  var built = Network { nodes: List.filled_by(10, at => Node { position: vec2(F64(at), 0.0) }) }
  for at, part in parts {
    id = "{at}"
    valve = Device { id, mechanism: :valve(Valve {}) }
    pump = Device { id, mechanism: :pump(Pump { flow_lps: 2.0, head_m: 30.0 }) }
    match part {
      :pipe(from, to, meters) => built.pipes.push(Pipe {
        from,
        to,
        dimensions: Dimensions { length_m: F64(meters), diameter_mm: 50.0, roughness: 140.0 },
        stretches: [Stretch { line_id: id, from_m: 0.0, to_m: F64(meters) }],
      })
      :valve(from, to) => built.devices.push(between(from, to, valve))
      :closed_valve(from, to) => {
        built.devices.push(between(from, to, Device { ..valve, is_closed: true }))
      }
      :pump(from, to) => built.devices.push(between(from, to, pump))
      :tank(node) => if not parts[..at].has(part) {
        tank = Tank { id, elevation_m: 20.0, diameter_m: 4.0, height_m: 2.0, level_m: 2.0 }
        built.tanks.push(PlacedTank { node, tank })
      }
      :tap(node, liters) => if not parts.has(:tank(node)) {
        built.taps.push(PlacedTap { node, tap: Tap { id, liters_per_day: liters } })
      }
    }
  }

  built
}

fn between(from: Size, to: Size, device: Device) -> PlacedDevice {
  PlacedDevice { from, to, diameter_mm: 50.0, device }
}

pub const hazen_williams = Formula {
  headloss: "H-W",
  flow_exponent: 1.852,
  diameter_exponent: 4.871,
  roughness_exponent: -1.852,
}

// A network on rough ground, with pipes of many sizes, loops and up to three tanks. The tree hangs
// each node from an earlier one, often by a pipe that's short enough to trim. As on a map, each
// valve and pump has a pipe behind it.
pub data Camp {
  tree: [(SmallNode, Run); 9],
  more_runs: [(SmallNode, SmallNode, Run)?; 4],
  decimeters_up: [u8; 10],
  liters: [u16?; 10],
  more_tanks: [(SmallNode, i8)?; 2],
}

pub data Run { is_short: Bool, centimeters: u16, diameter: Diameter, fitted: Fitted? }
pub type Fitted = valve(loss_coefficient: u8) | closed_valve | pump(Duty)
pub data Duty { deciliters_per_second: u8, head_m: u8, is_reversed: Bool }

pub table Diameter | mm: F64 {
  medium           | 50.0
  thin             | 20.0
  wide             | 110.0
  huge             | 900.0
}

pub fn Camp.network(self) -> Network {
  var parts: List<Part> = [:tank(0)]
  for (node, _) in @more_tanks.filter_map(tank => tank) { parts.push(:tank(node)) }
  for node, demand in @liters {
    if demand is some(liters) { parts.push(:tap(node, liters)) }
  }

  var built = network_of(parts)
  for node, up in @decimeters_up { built.nodes[node].elevation_m = F64(up) / 10.0 }
  for (node, rise) in @more_tanks.filter_map(tank => tank) {
    if edit built.tanks.first_where(placed => placed.node == node) is some(placed) {
      placed.tank.elevation_m += F64(rise) / 4.0
    }
  }

  for at, (parent, run) in @tree { run.lay(edit built, parent % (at + 1), at + 1) }
  for (from, to, run) in @more_runs.filter_map(run => run) { run.lay(edit built, from, to) }
  built
}

// Puts a pump in each of the pipes that close loops, and in those of the tree that have a duty.
pub fn Camp.with_pumps(take self, in_tree: [Duty?; 9], in_loops: [Duty; 4]) -> Camp {
  for at, given in in_tree {
    if given is some(duty) {
      @tree[at].1.fitted = :pump(Duty { ..duty, is_reversed: false })
    }
  }

  for at, duty in in_loops {
    if edit @more_runs[at] is some(more) { more.2.fitted = :pump(duty) }
  }

  self
}

fn Run.lay(self, edit built: Network, from: Size, to: Size) {
  id = "{built.pipes.size}"
  var start = from
  if @fitted is some(fitted) {
    start = built.nodes.size
    built.nodes.push(built.nodes[from])
    (inlet, outlet): (Size, Size) = if fitted is :pump(duty) and duty.is_reversed {
      (start, from)
    } else {
      (from, start)
    }

    built.devices.push(between(inlet, outlet, match fitted {
      :pump(duty) => {
        flow_lps = 0.1 + F64(duty.deciliters_per_second) / 10.0
        Device { id, mechanism: :pump(Pump { flow_lps, head_m: 1.0 + F64(duty.head_m) }) }
      }
      :valve(loss) => Device { id, mechanism: :valve(Valve { loss_coefficient: F64(loss) }) }
      :closed_valve => Device { id, mechanism: :valve(Valve {}), is_closed: true }
    }))
  }

  length_m = 0.01 + F64(@centimeters % if @is_short { 1200 } else { 30_000 }) / 100.0
  built.pipes.push(Pipe {
    from: start,
    to,
    dimensions: Dimensions { length_m, diameter_mm: @diameter.mm, roughness: 140.0 },
    stretches: [Stretch { line_id: id, from_m: 0.0, to_m: length_m }],
  })
}
