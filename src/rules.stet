// The terms in which the rules are claimed. None of this runs.
import ./equipment { Device, Tank, Tap }
import ./network { Network, PlacedTap, Stretch }
import ./survey { Point }

// The network has exactly the map's tanks, valves, pumps and taps, with their properties.
pub spec fn has_equipment_of(network: Network, points: [Point]) -> Bool {
  identical(network.tanks.map(placed => placed.tank), points.filter_map(tank_at))
    and identical(network.devices.map(link => link.device), points.filter_map(device_at))
    and identical(network.taps.map(placed => placed.tap), points.filter_map(tap_at))
}

// Tanks, valves and pumps are where they were, and taps differ only in where they are.
pub spec fn has_same_equipment(before: Network, after: Network) -> Bool {
  identical(after.tanks, before.tanks)
    and identical(after.devices, before.devices)
    and identical(after.taps.map(placed => placed.tap), before.taps.map(placed => placed.tap))
}

pub spec fn tank_at(point: Point) -> Tank? {
  if point.item is :tank(tank) { tank } else { none }
}

pub spec fn tap_at(point: Point) -> Tap? {
  if point.item is :tap(tap) { tap } else { none }
}

pub spec fn device_at(point: Point) -> Device? {
  if point.item is :device(device, _) { device } else { none }
}

pub spec fn total_demand(points: [Point]) -> Int {
  points.filter_map(tap_at).sum(tap => tap.liters_per_day)
}

pub spec fn is_device_side(network: Network, node: Size) -> Bool {
  any link in network.devices { link.from == node or link.to == node }
}

pub spec fn is_pipe_end(network: Network, node: Size) -> Bool {
  any pipe in network.pipes { pipe.from == node or pipe.to == node }
}

pub spec fn is_linked(network: Network, node: Size) -> Bool {
  not is_tank(network, node) and (is_pipe_end(network, node) or is_device_side(network, node))
}

pub spec fn is_junction(network: Network, node: Size) -> Bool {
  is_linked(network, node) or any placed in network.taps { placed.node == node }
}

// Someone who follows plain pipes, and stops at any valve or pump, can't leave this set of nodes.
pub spec fn is_enclosed(network: Network, zone: Set<Size>) -> Bool {
  every pipe in network.pipes {
    (zone.has(pipe.to) or not zone.has(pipe.from) or is_device_side(network, pipe.from))
      and (zone.has(pipe.from) or not zone.has(pipe.to) or is_device_side(network, pipe.to))
  }
}

// No tap has left any enclosed zone that it was in.
pub spec fn taps_pass_no_device(before: Network, after: Network) -> Bool {
  after.taps.size == before.taps.size and every zone: Set<Size> {
    every at, placed in before.taps {
      if is_enclosed(before, zone) and zone.has(placed.node) { zone.has(after.taps[at].node) }
    }
  }
}

// No pipe leads into or out of this set of nodes, though a valve or a pump may.
pub spec fn is_sealed(network: Network, zone: Set<Size>) -> Bool {
  every pipe in network.pipes { zone.has(pipe.from) == zone.has(pipe.to) }
}

// No new pipe joins parts that were apart, or leads round a valve or a pump.
pub spec fn joins_nothing_new(before: Network, after: Network) -> Bool {
  every zone: Set<Size> {
    if is_sealed(before, zone) { is_sealed(after, zone) }
  }
}

pub spec fn is_equipped(network: Network, node: Size) -> Bool {
  is_tank(network, node)
    or is_device_side(network, node)
    or any placed in network.taps { placed.node == node }
}

// Unlike a Set, this can be built in a proof.
pub spec data Area { nodes: List<Size> }

// No pipe leads out of the area, and it has no tank, tap, valve or pump.
pub spec fn has_only_pipes(network: Network, area: Area) -> Bool {
  (every pipe in network.pipes { area.nodes.has(pipe.from) == area.nodes.has(pipe.to) })
    and every node in area.nodes { not is_equipped(network, node) }
}

pub spec fn is_abandoned(network: Network, node: Size) -> Bool {
  any area: Area { has_only_pipes(network, area) and area.nodes.has(node) }
}

pub spec fn abandoned_stretches(network: Network) -> [Stretch] {
  network.pipes.filter(pipe => is_abandoned(network, pipe.from)).flat_map(pipe => pipe.stretches)
}

pub spec fn is_same_pair(a: Size, b: Size, c: Size, d: Size) -> Bool {
  (a == c and b == d) or (a == d and b == c)
}

pub spec fn has_pipe(network: Network, a: Size, b: Size) -> Bool {
  any pipe in network.pipes { is_same_pair(pipe.from, pipe.to, a, b) }
}

// Water goes either way through a pipe or an open valve, and forward through a running pump.
pub spec fn can_flow(network: Network, from: Size, to: Size) -> Bool {
  from == to or has_pipe(network, from, to) or any link in network.devices {
    not link.device.is_closed
      and is_same_pair(link.from, link.to, from, to)
      and (link.from == from or link.device.mechanism is :valve(_))
  }
}

pub spec fn is_tank(network: Network, node: Size) -> Bool {
  any placed in network.tanks { placed.node == node }
}

pub spec fn is_supply_route(network: Network, route: Route, node: Size) -> Bool {
  stops = route.stops
  stops.size > 0
    and stops[stops.size - 1] == node
    and is_tank(network, stops[0])
    and every at in 1..stops.size { can_flow(network, stops[at - 1], stops[at]) }
}

pub spec data Route { stops: List<Size> }

// The route leads from a tank by pipes, valves and pumps, even ones that are closed or face away.
pub spec fn is_tank_route(network: Network, route: Route) -> Bool {
  stops = route.stops
  stops.size > 0 and is_tank(network, stops[0]) and every at in 1..stops.size {
    stops[at - 1] == stops[at]
      or has_pipe(network, stops[at - 1], stops[at])
      or any link in network.devices { is_same_pair(link.from, link.to, stops[at - 1], stops[at]) }
  }
}

pub spec fn has_source(network: Network, node: Size) -> Bool {
  any route: Route { is_supply_route(network, route, node) }
}

// The ids of the taps that have no source, in order.
pub spec fn dry_taps(network: Network) -> [Text] { dry_taps_among(network, network.taps) }

pub spec fn dry_taps_among(network: Network, taps: [PlacedTap]) -> [Text] {
  taps.filter(placed => not has_source(network, placed.node)).map(placed => placed.tap.id)
}

// No tap has lost its source, or gained one.
pub spec fn taps_keep_their_supply(before: Network, after: Network) -> Bool {
  after.taps.size == before.taps.size and every at, placed in before.taps {
    has_source(before, placed.node) == has_source(after, after.taps[at].node)
  }
}

// Water that has a source gives one to wherever it can flow.
pub proof fn source_spreads(network: Network, from: Size, to: Size) {
  claim if has_source(network, from) and can_flow(network, from, to) { has_source(network, to) }

  prove every route: Route {
    if is_supply_route(network, route, from) and can_flow(network, from, to) {
      has_source(network, to)
    }
  } by {
    prove is_supply_route(network, Route { stops: route.stops + [to] }, to)
  }
}

pub proof fn tank_has_source(network: Network, node: Size) {
  claim if is_tank(network, node) { has_source(network, node) }

  prove if is_tank(network, node) { is_supply_route(network, Route { stops: [node] }, node) }
}

// What's true at each tank, and is carried along wherever water flows, is true of every node that
// has a source.
pub proof fn follows_water(network: Network, is_wet: fn(Size) -> Bool) {
  require every placed in network.tanks { is_wet(placed.node) }
  require every from: Size {
    every to: Size {
      if is_wet(from) and can_flow(network, from, to) { is_wet(to) }
    }
  }

  claim every node: Size {
    if has_source(network, node) { is_wet(node) }
  }

  prove every node: Size {
    every route: Route {
      if is_supply_route(network, route, node) { is_wet(node) }
    }
  } by {
    prove every at in 0..route.stops.size { is_wet(route.stops[at]) }
  }
}

pub proof fn pipes_share_sources(network: Network) {
  claim every pipe in network.pipes {
    has_source(network, pipe.from) == has_source(network, pipe.to)
  } by {
    source_spreads(network, pipe.from, pipe.to)
  }
}

pub proof fn same_taps_are_dry(before: Network, after: Network, count: Int) {
  require has_same_equipment(before, after), taps_keep_their_supply(before, after)
  require 0 <= count <= before.taps.size
  claim dry_taps_among(before, before.taps[..count]) == dry_taps_among(after, after.taps[..count])

  if count > 0 { same_taps_are_dry(before, after, count - 1) }
}
