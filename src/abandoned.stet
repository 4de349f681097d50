// Takes the abandoned parts out of a network, for --drop-cut-off. Those have nothing but pipes.
//
// So every abandoned part is tankless, but a tankless part with a tap, a valve or a pump isn't
// abandoned, since the model has to keep all of the demand and the equipment. The pipes on both
// sides of a valve or a pump then stay, so there's no need to search through one.
import graph
import ./network { Network, Pipe, Stretch }
import ./rules

// The parts that were taken out of a network.
pub data Abandoned { stretches: List<Stretch> = [], part_count: Size = 0 }

// What's left of a network, and what was taken out.
pub data Cleared { network: Network, abandoned: Abandoned = Abandoned {} }

// Nodes keep their positions. One that loses its pipes is no longer a junction.
pub fn clear(whole: Network) -> Cleared {
  claim is_cleared(whole, result.network)
  claim identical(result.abandoned.stretches, rules.abandoned_stretches(whole))

  groups = groups_of(whole)
  parts = groups.labels(whole.nodes.size)
  in_use = Set.of(equipped_nodes(whole).map(node => parts[node]))
  kept = whole.pipes.filter(pipe => in_use.has(parts[pipe.from]))
  gone = whole.pipes.filter(pipe => not in_use.has(parts[pipe.from]))
  proof unused_is_abandoned(whole, groups, in_use)
  Cleared {
    network: Network { ..whole, pipes: kept },
    abandoned: Abandoned {
      stretches: gone.flat_map(pipe => pipe.stretches),
      part_count: Set.of(gone.map(pipe => parts[pipe.from])).size,
    },
  }
}

// Nodes are in the same group if plain pipes connect them.
fn groups_of(whole: Network) -> graph.UnionFind {
  claim are_merged(result, whole.pipes) and keeps_areas(whole, result)

  var groups = graph.UnionFind()
  for pipe in whole.pipes { _ = groups.union(pipe.from, pipe.to) }

  groups
}

fn equipped_nodes(whole: Network) -> List<Size> {
  claim every node: Size { result.has(node) == rules.is_equipped(whole, node) }

  whole.tanks.map(placed => placed.node)
    + whole.taps.map(placed => placed.node)
    + whole.devices.map(link => link.from)
    + whole.devices.map(link => link.to)
}

// The networks differ only in that the abandoned pipes are gone.
pub spec fn is_cleared(whole: Network, rest: Network) -> Bool {
  identical(rest, Network { ..whole, pipes: rest.pipes })
    and identical(rest.pipes, whole.pipes.filter(pipe => not rules.is_abandoned(whole, pipe.from)))
}

spec fn are_merged(groups: graph.UnionFind, pipes: [Pipe]) -> Bool {
  every pipe in pipes {
    groups.smallest_in_set(pipe.from) == groups.smallest_in_set(pipe.to)
  }
}

// No group is partly inside an area that has only pipes.
spec fn keeps_areas(whole: Network, groups: graph.UnionFind) -> Bool {
  every area: rules.Area {
    every node: Size {
      if rules.has_only_pipes(whole, area) {
        Size.of(groups.smallest_in_set(node)) is some(root)
          and area.nodes.has(root) == area.nodes.has(node)
      }
    }
  }
}

spec fn is_among(groups: graph.UnionFind, node: Size, roots: Set<Size>) -> Bool {
  Size.of(groups.smallest_in_set(node)) is some(root) and roots.has(root)
}

// `in_use` has the groups with equipment, and the abandoned pipes are those of all the others.
proof fn unused_is_abandoned(whole: Network, groups: graph.UnionFind, in_use: Set<Size>) {
  require are_merged(groups, whole.pipes), keeps_areas(whole, groups)
  require every node: Size {
    if rules.is_equipped(whole, node) { is_among(groups, node, in_use) }
  }

  require every root in in_use {
    any node: Size {
      rules.is_equipped(whole, node) and groups.smallest_in_set(node) == root
    }
  }

  claim every pipe in whole.pipes {
    rules.is_abandoned(whole, pipe.from) != is_among(groups, pipe.from, in_use)
  }

  ends = whole.pipes.map(pipe => pipe.from) + whole.pipes.map(pipe => pipe.to)
  unused = rules.Area { nodes: ends.filter(node => not is_among(groups, node, in_use)) }
  prove rules.has_only_pipes(whole, unused)
}

// Nothing is taken from a part that has a tank.
pub proof fn tanks_keep_their_parts(whole: Network, route: rules.Route) {
  require rules.is_tank_route(whole, route)
  claim every stop in route.stops { not rules.is_abandoned(whole, stop) }
}

pub proof fn sources_stay(whole: Network, rest: Network) {
  require is_cleared(whole, rest)
  claim every node: Size {
    rules.has_source(whole, node) == rules.has_source(rest, node)
  }

  prove every node: Size {
    every route: rules.Route {
      rules.is_supply_route(whole, route, node) == rules.is_supply_route(rest, route, node)
    }
  } by {
    if rules.is_supply_route(whole, route, node) { tanks_keep_their_parts(whole, route) }
  }
}
