// The terms in which the rules are claimed. None of this runs.
import ./equipment { Device, Tank, Tap }
import ./network { Network }
import ./survey { Point }

// The network has exactly the map's tanks, valves, pumps and taps, with their properties.
pub spec fn has_equipment_of(network: Network, points: [Point]) -> Bool {
  identical(network.tanks.map(placed => placed.tank), points.filter_map(tank_at))
    and identical(network.devices.map(link => link.device), points.filter_map(device_at))
    and identical(network.taps.map(placed => placed.tap), points.filter_map(tap_at))
}

pub spec fn tank_at(point: Point) -> Tank? {
  if point.item is :tank(tank) { tank } else { none }
}

pub spec fn tap_at(point: Point) -> Tap? {
  if point.item is :tap(tap) { tap } else { none }
}

pub spec fn device_at(point: Point) -> Device? {
  if point.item is :device(device, _) { device } else { none }
}
