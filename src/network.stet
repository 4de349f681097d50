// A connected water network. Everything refers to a node by its position in `Network.nodes`.
import vectors { Vec2 }
import ./equipment { Device, Tank, Tap }
import ./resistance { Dimensions }
import ./rules

pub data Node {
  position: Vec2<F64>,
  elevation_m: F64? = none,
  is_elevation_estimated: Bool = false,
}

// A part of a mapped line, measured from the line's start.
pub data Stretch { line_id: Text, from_m: F64, to_m: F64 }

pub data Pipe { from: Size, to: Size, dimensions: Dimensions, stretches: List<Stretch> }
pub data PlacedTank { node: Size, tank: Tank }
pub data PlacedTap { node: Size, tap: Tap }

// A pump pushes water from `from` to `to`. The diameter is that of the pipe that it's in.
pub data PlacedDevice { from: Size, to: Size, diameter_mm: F64, device: Device }

// A tank's node holds no tap and no other tank, because the simulator can't express that.
pub data Network {
  nodes: List<Node> = [],
  pipes: List<Pipe> = [],
  tanks: List<PlacedTank> = [],
  taps: List<PlacedTap> = [],
  devices: List<PlacedDevice> = [],
}

// The model's junctions, each with its demand in liters a day. A junction is a node that something
// is attached to and that isn't a tank.
pub fn Network.junctions(self) -> Map<Size, Int> {
  claim result.values().sum() == @taps.sum(placed => placed.tap.liters_per_day)
  claim every node: Size { result.has(node) == rules.is_junction(self, node) }

  var demands = @linked_nodes()
  for at, placed in @taps {
    invariant demands.values().sum() == @taps[..at].sum(done => done.tap.liters_per_day)
    invariant every node: Size {
      demands.has(node)
        == (rules.is_linked(self, node) or any done in @taps[..at] { done.node == node })
    }

    demands.get_or_insert(placed.node, 0) += placed.tap.liters_per_day
  }

  demands
}

// The nodes, other than tanks, that a pipe or a device ends at. Each has no demand yet.
fn Network.linked_nodes(self) -> Map<Size, Int> {
  claim result.values().sum() == 0
  claim every node: Size { result.has(node) == rules.is_linked(self, node) }

  tank_nodes = Set.of(@tanks.map(placed => placed.node))
  links = @pipes.map(pipe => (pipe.from, pipe.to)) + @devices.map(link => (link.from, link.to))
  var demands = Map<Size, Int>()
  for at, ends in links {
    invariant demands.values().sum() == 0
    invariant every node: Size {
      demands.has(node)
        == (not tank_nodes.has(node)
          and any done in 0..at { links[done].0 == node or links[done].1 == node })
    }

    if not tank_nodes.has(ends.0) { _ = demands.get_or_insert(ends.0, 0) }
    if not tank_nodes.has(ends.1) { _ = demands.get_or_insert(ends.1, 0) }
  }

  demands
}
