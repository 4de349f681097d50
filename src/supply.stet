// Finds where water can get to from the tanks.
import graph
import ./network { Network }

pub table Supply | explanation: Str {
  supplied       | "supplied"
  blocked        | "behind a closed valve or pump, or a pump that faces away"
  cut_off        | "its pipes don't lead to a tank"
  no_pipe        | "no pipe within reach"
}

// Says for each node whether water reaches it, and if not, why not.
pub fn of_nodes(network: Network) -> List<Supply> {
  var open_ways = List<(Int, Int)>(), blocked_ways = List<(Int, Int)>()
  for pipe in network.pipes {
    open_ways.extend([(pipe.from, pipe.to), (pipe.to, pipe.from)])
  }

  for link in network.devices {
    forward: (Int, Int) = (link.from, link.to)
    backward: (Int, Int) = (link.to, link.from)
    if link.device.is_closed {
      blocked_ways.extend([forward, backward])
    } else if link.device.mechanism is :pump(_) {
      open_ways.push(forward)
      blocked_ways.push(backward)
    } else {
      open_ways.extend([forward, backward])
    }
  }

  sources = network.tanks.map(placed => Int(placed.node))
  all_links = graph_of(network, open_ways + blocked_ways)

  // allow(slow-guard): it looks at each tank once, which costs less than the search.
  is_connected = all_links.reached(sources)
  has_water = graph_of(network, open_ways).reached(sources)
  List.filled_by(network.nodes.size, node => {
    classify(has_water[node], is_connected[node], not all_links.successors(node).is_empty())
  })
}

table classify(has_water: Bool, is_connected: Bool, has_link: Bool) -> Supply {
  true  | _     | _     => :supplied
  false | true  | _     => :blocked
  false | false | true  => :cut_off
  false | false | false => :no_pipe
}

fn graph_of(network: Network, ways: [(Int, Int)]) -> graph.Graph {
  graph.Graph.from_edges(network.nodes.size, ways) else panic("links join the network's own nodes")
}
