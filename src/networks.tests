// Builds networks for tests.
import vectors { vec2 }
import ./equipment { Device, Pump, Tank, Tap, Valve }
import ./network { Network, Node, Pipe, PlacedDevice, PlacedTank, PlacedTap, Stretch }
import ./resistance { Dimensions, Formula }

// With few nodes, generated networks often have loops and parallel runs.
pub type SmallNode = Int where 0 <= it <= 9

pub type Part =
  | pipe(from: SmallNode, to: SmallNode, meters: Meters)
  | valve(from: SmallNode, to: SmallNode)
  | closed_valve(from: SmallNode, to: SmallNode)
  | pump(from: SmallNode, to: SmallNode)
  | tank(SmallNode)
  | tap(node: SmallNode, liters: u16)

pub type Meters = Int where 1 <= it <= 200

// Each part's id is its position in the list. A tap or a second tank at a tank's node is left out,
// since no map gives such a network.
pub fn network_of(parts: [Part]) -> Network {
  var built = Network { nodes: List.filled_by(10, at => Node { position: vec2(F64(at), 0.0) }) }
  for at, part in parts {
    id = "{at}"
    valve = Device { id, mechanism: :valve(Valve {}) }
    pump = Device { id, mechanism: :pump(Pump { flow_lps: 2.0, head_m: 30.0 }) }
    match part {
      :pipe(from, to, meters) => built.pipes.push(Pipe {
        from,
        to,
        dimensions: Dimensions { length_m: F64(meters), diameter_mm: 50.0, roughness: 140.0 },
        stretches: [Stretch { line_id: id, from_m: 0.0, to_m: F64(meters) }],
      })
      :valve(from, to) => built.devices.push(between(from, to, valve))
      :closed_valve(from, to) => {
        built.devices.push(between(from, to, Device { ..valve, is_closed: true }))
      }
      :pump(from, to) => built.devices.push(between(from, to, pump))
      :tank(node) => if not parts[..at].has(part) {
        tank = Tank { id, elevation_m: 20.0, diameter_m: 4.0, height_m: 2.0, level_m: 2.0 }
        built.tanks.push(PlacedTank { node, tank })
      }
      :tap(node, liters) => if not parts.has(:tank(node)) {
        built.taps.push(PlacedTap { node, tap: Tap { id, liters_per_day: liters } })
      }
    }
  }

  built
}

fn between(from: Size, to: Size, device: Device) -> PlacedDevice {
  PlacedDevice { from, to, diameter_mm: 50.0, device }
}

pub const hazen_williams = Formula {
  headloss: "H-W",
  flow_exponent: 1.852,
  diameter_exponent: 4.871,
  roughness_exponent: -1.852,
}
