// The only ways in which simplifying may change what's connected to what: a pipe shrinks until its
// ends are one node, or a pipe that adds no connection is taken out. Which steps to take is
// decided elsewhere, so a mistake there can't break the rules about taps and valves.
import ./network { Network, Pipe, PlacedTap }
import ./rules

// Pipes and nodes are named by their positions in `original`.
pub type Skeleton {
  pub readonly original: Network,
  pub readonly is_live: List<Bool>,     // For each pipe, whether it's still in the model.
  pub readonly fixed_nodes: Set<Size>,  // Tanks, and both sides of each valve and pump.
  pub readonly has_taps: List<Bool>,    // For each node, whether any tap has come to it.
  tank_nodes: Set<Size>,
  merged_into: List<Size>,       // A node that hasn't been merged points to itself.
  homes: ProofOnly<List<Size>>,  // Where following `merged_into` ends.
}
  claim @homes.size == @merged_into.size
  claim every node, next in @merged_into {
    home_in(@homes, next) == @homes[node] and (next != node or @homes[node] == node)
  }
  claim every node in @homes { home_in(@homes, node) == node }
  claim every node in @homes { node >= @merged_into.size or @merged_into[node] == node }
  // Tanks, valves and pumps stay where they are.
  claim every placed in @original.tanks { @fixed_nodes.has(placed.node) }
  claim every link in @original.devices {
    @fixed_nodes.has(link.from) and @fixed_nodes.has(link.to)
  }
  claim every node, home in @homes {
    if @fixed_nodes.has(node) { home == node }
  }
  // No tap moves to a tank, and nothing moves to a node that had no pipe.
  claim every placed in @original.tanks { @tank_nodes.has(placed.node) }
  claim every placed in @original.taps {
    home = home_in(@homes, placed.node)
    @has_taps.get(home) == true and (home == placed.node or not @tank_nodes.has(home))
  }
  claim every node, home in @homes { home == node or rules.is_pipe_end(@original, home) }
  // A node stays in its zone, and enters no other unless it's merged into a fixed node.
  claim every zone: Set<Size> {
    if rules.is_enclosed(@original, zone) { respects(@homes, @fixed_nodes, zone) }
  }
  // Only nodes that pipes connected are merged.
  claim every zone: Set<Size> {
    if rules.is_sealed(@original, zone) {
      every node, home in @homes { zone.has(node) == zone.has(home) }
    }
  }
  claim every node, home in @homes {
    rules.has_source(@original, node) == rules.has_source(@original, home)
  }
  // The ends of every original pipe are now one node, or still have a pipe between them.
  claim @is_live.size == @original.pipes.size
  claim every pipe in @original.pipes {
    are_linked(
      @original.pipes,
      @is_live,
      @homes,
      home_in(@homes, pipe.from),
      home_in(@homes, pipe.to),
    )
  }

spec fn are_linked(pipes: [Pipe], is_live: [Bool], homes: [Size], a: Size, b: Size) -> Bool {
  a == b or any at, pipe in pipes {
    is_live.get(at) == true
      and rules.is_same_pair(home_in(homes, pipe.from), home_in(homes, pipe.to), a, b)
  }
}

spec fn home_in(homes: [Size], node: Size) -> Size {
  if node < homes.size { homes[node] } else { node }
}

spec fn respects(homes: [Size], fixed_nodes: Set<Size>, zone: Set<Size>) -> Bool {
  every node, home in homes {
    if zone.has(node) { zone.has(home) } else { fixed_nodes.has(home) or not zone.has(home) }
  }
}

pub fn Skeleton.new(take original: Network) -> Skeleton {
  var tank_nodes = Set<Size>()
  for placed in original.tanks { tank_nodes.add(placed.node) }

  var fixed_nodes = copy tank_nodes
  for link in original.devices {
    fixed_nodes.add(link.from)
    fixed_nodes.add(link.to)
  }

  var has_taps = List.filled(original.nodes.size, false)
  for placed in original.taps { has_taps[placed.node] = true }

  merged_into = List.filled_by(original.nodes.size, node => Size(node))
  Skeleton {
    is_live: List.filled(original.pipes.size, true),
    original,
    fixed_nodes,
    has_taps,
    tank_nodes,
    homes: proof_only(merged_into),
    merged_into,
  }
}

// The node that an original node is now a part of.
pub fn Skeleton.home(self, node: Size) -> Size {
  claim result == home_in(@homes, node)

  var at = node
  while @merged_into[at] != at { at = @merged_into[at] }

  at
}

pub fn Skeleton.ends(self, pipe: Size) -> (Size, Size) {
  (@home(@original.pipes[pipe].from), @home(@original.pipes[pipe].to))
}

pub fn Skeleton.other_end(self, pipe: Size, node: Size) -> Size {
  (from, to) = @ends(pipe)
  if from == node { return to }
  if to != node { panic("the pipe doesn't end at that node") }
  from
}

// Tanks, valves and pumps don't move, and the simulator can't draw demand from a tank's own node.
pub fn Skeleton.can_merge(self, node: Size, into: Size) -> Bool {
  not @fixed_nodes.has(node) and not (@has_taps[node] and @tank_nodes.has(into))
}

// Removes a pipe by merging one of its ends, `node`, into the other.
pub fn Skeleton.contract(edit self, pipe: Size, node: Size) {
  into = @other_end(pipe, node)
  if not @can_merge(node, into) { panic("the node can't be merged there") }

  proof rules.pipes_share_sources(@original)
  @merged_into[node] = into
  if @has_taps[node] { @has_taps[into] = true }
  @homes = proof_only(@homes.map(home => if home == node { into } else { home }))
  @is_live[pipe] = false
}

// Removes a pipe that joins the same two nodes as `kept` does.
pub fn Skeleton.remove_twin(edit self, pipe: Size, kept: Size) {
  require pipe != kept and @is_live[kept]

  (from, to) = @ends(pipe)
  if @other_end(kept, from) != to { panic("the pipes aren't parallel") }
  @is_live[pipe] = false
}

// Removes a pipe if it comes back to the node that it leaves, and says whether it did.
pub fn Skeleton.remove_if_loop(edit self, pipe: Size) -> Bool {
  (from, to) = @ends(pipe)
  if from == to { @is_live[pipe] = false }
  from == to
}

// The network that's left. `combined` has the dimensions and stretches that each pipe now has.
pub fn Skeleton.network(self, combined: [Pipe]) -> Network {
  claim rules.has_same_equipment(@original, result)
  claim rules.taps_pass_no_device(@original, result)
  claim rules.taps_keep_their_supply(@original, result)
  claim rules.joins_nothing_new(@original, result)
  claim every node: Size {
    if rules.is_junction(result, node) { rules.is_junction(@original, node) }
  }

  var pipes = List<Pipe>()
  for pipe, is_live in @is_live {
    invariant every done in 0..pipe {
      if @is_live[done] {
        any kept in pipes {
          kept.from == home_in(@homes, @original.pipes[done].from)
            and kept.to == home_in(@homes, @original.pipes[done].to)
        }
      }
    }

    invariant every kept in pipes {
      any source in @original.pipes {
        kept.from == home_in(@homes, source.from) and kept.to == home_in(@homes, source.to)
      }
    }

    if not is_live { continue }
    (from, to) = @ends(pipe)
    pipes.push(Pipe { ..combined[pipe], from, to })
  }

  taps = @original.taps.map(placed => PlacedTap { ..placed, node: @home(placed.node) })
  reduced = Network { ..@original, pipes, taps }
  prove is_image(@original, reduced, @homes)
  prove every node: Size {
    if rules.has_source(@original, node) { rules.has_source(reduced, home_in(@homes, node)) }
  } by {
    source_survives(@original, reduced, @homes, node)
  }

  // Nothing has a source that it didn't have before.
  proof rules.pipes_share_sources(@original)
  prove every pipe in reduced.pipes {
    rules.has_source(@original, pipe.from) == rules.has_source(@original, pipe.to)
  }

  proof no_source_is_gained(@original, reduced)

  reduced
}

// Sending each node to its home takes every tank and link of `before` to one of `after`, or shrinks
// it away.
spec fn is_image(before: Network, after: Network, homes: [Size]) -> Bool {
  identical(before.tanks, after.tanks)
    and identical(before.devices, after.devices)
    and (every placed in before.tanks { home_in(homes, placed.node) == placed.node })
    and (every link in before.devices {
      home_in(homes, link.from) == link.from and home_in(homes, link.to) == link.to
    })
    and every pipe in before.pipes {
      home_in(homes, pipe.from) == home_in(homes, pipe.to)
        or rules.has_pipe(after, home_in(homes, pipe.from), home_in(homes, pipe.to))
    }
}

proof fn source_survives(before: Network, after: Network, homes: [Size], node: Size) {
  require is_image(before, after, homes)
  claim if rules.has_source(before, node) { rules.has_source(after, home_in(homes, node)) }

  prove every route: rules.Route {
    if rules.is_supply_route(before, route, node) { rules.has_source(after, home_in(homes, node)) }
  } by {
    // The same route serves, with each of its nodes sent home.
    prove rules.is_supply_route(
      after,
      rules.Route { stops: route.stops.map(stop => home_in(homes, stop)) },
      home_in(homes, node),
    )
  }
}

proof fn no_source_is_gained(before: Network, after: Network) {
  require identical(before.tanks, after.tanks), identical(before.devices, after.devices)
  require every pipe in after.pipes {
    rules.has_source(before, pipe.from) == rules.has_source(before, pipe.to)
  }

  claim every node: Size {
    if rules.has_source(after, node) { rules.has_source(before, node) }
  }

  prove every placed in after.tanks { rules.has_source(before, placed.node) } by {
    rules.tank_has_source(before, placed.node)
  }

  prove every from: Size {
    every to: Size {
      if rules.has_source(before, from) and rules.can_flow(after, from, to) {
        rules.has_source(before, to)
      }
    }
  } by {
    rules.source_spreads(before, from, to)
  }

  rules.follows_water(after, node => rules.has_source(before, node))
}
