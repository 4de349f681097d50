// A network as the water sees it at peak. Heads are in meters, and flows in cubic meters a second.
import math { pi }
import ./equipment { Liters }
import ./network { Network, PlacedDevice }
import ./resistance { Formula }
import ./supply

const gravity = 9.81

// Taps draw `factor` times their average flow, and `coefficient` turns the formula into meters.
pub data Peak { factor: F64, coefficient: F64 }

// A pipe, an open valve or an open pump. It loses `resistance * flow^exponent`, less `lift_m`.
pub data Link { from: Size, to: Size, resistance: F64, exponent: F64, lift_m: F64 = 0.0 }

// Nodes keep their positions in the network. One that has no supply has no links and no demand.
pub data Circuit { links: List<Link>, demands: List<F64>, tank_heads: Map<Size, F64> }

pub fn Circuit.of(network: Network, formula: Formula, peak: Peak) -> Circuit {
  supplies = supply.of_nodes(network)
  var links = network.pipes.map(pipe => Link {
    from: pipe.from,
    to: pipe.to,
    resistance: peak.coefficient * formula.at_unit_flow(pipe.dimensions),
    exponent: formula.flow_exponent,
  })

  links.append(network.devices.filter(placed => not placed.device.is_closed).map(device_link))
  links.retain(link => supplies[link.from] is :supplied)

  var demands = List.filled(network.nodes.size, 0.0)
  for placed in network.taps {
    if supplies[placed.node] is :supplied {
      demands[placed.node] += peak.flow_of(placed.tap.liters_per_day)
    }
  }

  tank_heads =
    Map.of(network.tanks, placed => (placed.node, placed.tank.elevation_m + placed.tank.level_m))
  Circuit { links, demands, tank_heads }
}

pub fn Peak.flow_of(self, liters_per_day: Liters) -> F64 {
  @factor * F64(liters_per_day) / 1000.0 / 86_400.0
}

fn device_link(placed: PlacedDevice) -> Link {
  (resistance, lift_m) = match placed.device.mechanism {
    :valve(valve) => {
      area = pi * (placed.diameter_mm / 2000.0).powi(2)
      (valve.loss_coefficient / (2.0 * gravity * area * area), 0.0)
    }
    :pump(pump) => (pump.head_m / 3.0 / (pump.flow_lps / 1000.0).powi(2), pump.head_m * 4.0 / 3.0)
  }

  Link { from: placed.from, to: placed.to, resistance, exponent: 2.0, lift_m }
}

pub fn Link.is_pump(self) -> Bool { @lift_m > 0.0 }

pub fn Link.friction(self, flow: F64) -> F64 {
  (@resistance * flow.abs().pow(@exponent)).copysign(flow)
}

pub fn Link.other_end(self, node: Size) -> Size {
  if node == @from { @to } else { @from }
}

// For each node, the links that end at it.
pub fn Circuit.links_at_nodes(self) -> List<List<Size>> {
  var links_at = List.filled(@demands.size, List<Size>())
  for at, link in @links {
    links_at[link.from].push(at)
    links_at[link.to].push(at)
  }

  links_at
}
