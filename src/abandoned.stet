// Takes the abandoned parts out of a network: those that have nothing but pipes.
//
// A part with a tap, a valve or a pump stays even if it's cut off from every tank, since the model
// has to keep all of the demand and the equipment. The pipes on both sides of a valve or a pump
// then stay, so there's no need to search through one.
import graph
import ./network { Network, Stretch }

// What's left of a network, and what was taken out.
pub data Cleared { network: Network, stretches: List<Stretch>, part_count: Size }

// Nodes keep their positions. One that loses its pipes is no longer a junction.
pub fn clear(whole: Network) -> Cleared {
  parts = parts_of(whole)
  in_use = Set.of(equipped_nodes(whole).map(node => parts[node]))
  kept = whole.pipes.filter(pipe => in_use.has(parts[pipe.from]))
  gone = whole.pipes.filter(pipe => not in_use.has(parts[pipe.from]))
  Cleared {
    network: Network { ..whole, pipes: kept },
    stretches: gone.flat_map(pipe => pipe.stretches),
    part_count: Set.of(gone.map(pipe => parts[pipe.from])).size,
  }
}

// Nodes have the same number if plain pipes connect them.
fn parts_of(whole: Network) -> List<Size> {
  var parts = graph.UnionFind()
  for pipe in whole.pipes { _ = parts.union(pipe.from, pipe.to) }
  parts.labels(whole.nodes.size)
}

fn equipped_nodes(whole: Network) -> List<Size> {
  whole.tanks.map(placed => placed.node)
    + whole.taps.map(placed => placed.node)
    + whole.devices.map(link => link.from)
    + whole.devices.map(link => link.to)
}
