// Fills in the elevations that the map doesn't give. Lines are often drawn without any, and a tap
// that was moved to a junction at sea level would seem to have a huge pressure.
import ./network { Network }

// Gives each such node the elevation of the nearest one along the pipes that has one.
pub fn estimate_missing(edit network: Network) {
  claim identical(network, Network { ..old network, nodes: network.nodes })

  var neighbors = List.filled(network.nodes.size, List<(Size, F64)>())
  pipes = network.pipes.map(pipe => (pipe.from, pipe.to, pipe.dimensions.length_m))
  for (from, to, length) in pipes + network.devices.map(link => (link.from, link.to, 0.0)) {
    neighbors[from].push((to, length))
    neighbors[to].push((from, length))
  }

  var queue = Heap<Offer>(), is_settled = List.filled(network.nodes.size, false)
  for node, known in network.nodes {
    if known.elevation_m is some(elevation_m) {
      queue.push(Offer { node, elevation_m, distance: 0.0 }, is_nearer)
    }
  }

  while queue.pop(is_nearer) is some(offer) {
    if replace(edit is_settled[offer.node], true) { continue }
    edit settled = network.nodes[offer.node]
    settled.is_elevation_estimated = settled.elevation_m is none
    settled.elevation_m = offer.elevation_m
    for (node, length) in neighbors[offer.node] {
      queue.push(Offer { ..offer, node, distance: offer.distance + length }, is_nearer)
    }
  }
}

// An elevation that was mapped at this distance from a node.
data Offer { node: Size, elevation_m: F64, distance: F64 }

fn is_nearer(a: Offer, b: Offer) -> Bool { a.distance < b.distance }
