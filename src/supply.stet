// Finds where water can get to from the tanks.
import graph
import ./network { Network, Pipe }
import ./rules

pub table Supply | explanation: Str {
  supplied       | "supplied"
  blocked        | "behind a closed valve or pump, or a pump that faces away"
  tankless       | "its pipes don't lead to a tank"
  no_pipe        | "no pipe within reach"
}

// Says for each node whether water reaches it, and if not, why not.
pub fn of_nodes(network: Network) -> List<Supply> {
  claim result.size == network.nodes.size
  claim every node, supply in result { (supply is :supplied) == rules.has_source(network, node) }

  var links = List<(Int, Int)>()
  for pipe in network.pipes { links.extend([(pipe.from, pipe.to), (pipe.to, pipe.from)]) }
  for link in network.devices { links.extend([(link.from, link.to), (link.to, link.from)]) }
  all_links = graph_of(network, links)

  // allow(slow-guard): it looks at each tank once, which costs less than the search.
  is_connected = all_links.reached(network.tanks.map(placed => Int(placed.node)))
  has_water = nodes_with_water(network)
  List.filled_by(network.nodes.size, node => {
    classify(has_water[node], is_connected[node], not all_links.successors(node).is_empty())
  })
}

table classify(has_water: Bool, is_connected: Bool, has_link: Bool) -> Supply {
  true  | _     | _     => :supplied
  false | true  | _     => :blocked
  false | false | true  => :tankless
  false | false | false => :no_pipe
}

fn nodes_with_water(network: Network) -> List<Bool> {
  claim result.size == network.nodes.size
  claim every node, has_water in result { has_water == rules.has_source(network, node) }

  // allow(slow-guard): it looks at each tank once, which costs less than the search.
  reached =
    graph_of(network, open_ways(network)).reachable(network.tanks.map(placed => Int(placed.node)))
  spec found = reached.map(node => Size(node))
  prove is_fed_in_order(network, found)
  prove every at, node in found { rules.has_source(network, node) } by {
    fed_has_source(network, found, at)
  }

  prove every placed in network.tanks { found.has(placed.node) }
  prove every from in found {
    every to: Size {
      if rules.can_flow(network, from, to) { found.has(to) }
    }
  }

  proof rules.follows_water(network, node => found.has(node))

  var has_water = List.filled(network.nodes.size, false)
  for at, node in reached {
    invariant every other, is_marked in has_water { is_marked == found[..at].has(other) }

    has_water[Int(node)] = true
  }

  has_water
}

// The pairs of nodes where water can pass from the first to the second.
fn open_ways(network: Network) -> List<(Int, Int)> {
  claim are_open(network, result)
  claim every from: Size {
    every to: Size {
      if from != to and rules.can_flow(network, from, to) { result.has((from, to)) }
    }
  }

  var ways = List<(Int, Int)>()
  for pipe in network.pipes {
    ways.push((pipe.from, pipe.to))
    ways.push((pipe.to, pipe.from))
  }

  for at, link in network.devices {
    invariant has_pipes(ways, network.pipes)
    invariant every done in network.devices[..at] {
      done.device.is_closed
        or ways.has((done.from, done.to))
          and (done.device.mechanism is :pump(_) or ways.has((done.to, done.from)))
    }

    if link.device.is_closed { continue }
    ways.push((link.from, link.to))
    if link.device.mechanism is :valve(_) { ways.push((link.to, link.from)) }
  }

  ways
}

spec fn are_open(network: Network, ways: [(Int, Int)]) -> Bool {
  every way in ways {
    Size.of(way.0) is some(from)
      and Size.of(way.1) is some(to)
      and rules.can_flow(network, from, to)
  }
}

spec fn has_pipes(ways: [(Int, Int)], pipes: [Pipe]) -> Bool {
  every pipe in pipes {
    ways.has((pipe.from, pipe.to)) and ways.has((pipe.to, pipe.from))
  }
}

fn graph_of(network: Network, ways: [(Int, Int)]) -> graph.Graph {
  graph.Graph.from_edges(network.nodes.size, ways) else panic("links join the network's own nodes")
}

// Each node in the list is a tank, or gets water from one that's earlier in it.
spec fn is_fed_in_order(network: Network, found: [Size]) -> Bool {
  every at, node in found {
    rules.is_tank(network, node)
      or any earlier in 0..at { rules.can_flow(network, found[earlier], node) }
  }
}

proof fn fed_has_source(network: Network, found: [Size], at: Int) {
  require is_fed_in_order(network, found), 0 <= at < found.size
  claim rules.has_source(network, found[at])
  decreases at

  rules.tank_has_source(network, found[at])
  prove every earlier in 0..at {
    if rules.can_flow(network, found[earlier], found[at]) { rules.has_source(network, found[at]) }
  } by {
    fed_has_source(network, found, earlier)
    rules.source_spreads(network, found[earlier], found[at])
  }
}
