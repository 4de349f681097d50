// A connected water network. Everything refers to a node by its position in `Network.nodes`.
import vectors { Vec2 }
import ./equipment { Device, Tank, Tap }
import ./resistance { Dimensions }

pub data Node {
  position: Vec2<F64>,
  elevation_m: F64? = none,
  is_elevation_estimated: Bool = false,
}

// A part of a mapped line, measured from the line's start.
pub data Stretch { line_id: Text, from_m: F64, to_m: F64 }

pub data Pipe { from: Size, to: Size, dimensions: Dimensions, stretches: List<Stretch> }
pub data PlacedTank { node: Size, tank: Tank }
pub data PlacedTap { node: Size, tap: Tap }

// A pump pushes water from `from` to `to`. The diameter is that of the pipe that it's in.
pub data PlacedDevice { from: Size, to: Size, diameter_mm: F64, device: Device }

// A tank's node holds no tap and no other tank, because the simulator can't express that.
pub data Network {
  nodes: List<Node> = [],
  pipes: List<Pipe> = [],
  tanks: List<PlacedTank> = [],
  taps: List<PlacedTap> = [],
  devices: List<PlacedDevice> = [],
}

// The model's junctions, each with its demand in liters a day. A junction is a node that something
// is attached to and that isn't a tank.
pub fn Network.junctions(self) -> Map<Size, Int> {
  claim result.values().sum() == @taps.sum(placed => placed.tap.liters_per_day)

  tank_nodes = Set.of(@tanks.map(placed => placed.node))
  links = @pipes.map(pipe => [pipe.from, pipe.to]) + @devices.map(link => [link.from, link.to])
  var demands = Map<Size, Int>()
  for ends in links {
    for node in ends {
      if not tank_nodes.has(node) and not demands.has(node) { demands[node] = 0 }
    }
  }

  for placed in @taps {
    demands.get_or_insert(placed.node, 0) += placed.tap.liters_per_day
  }

  demands
}
