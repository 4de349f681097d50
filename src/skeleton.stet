// The only ways in which simplifying may change what's connected to what: a pipe shrinks until its
// ends are one node, or a pipe that adds no connection is taken out. Which steps to take is
// decided elsewhere, so a mistake there can't break the rules about taps and valves.
import ./network { Network, Pipe, PlacedTap }
import ./rules

// Pipes and nodes are named by their positions in `original`.
pub type Skeleton {
  pub readonly original: Network,
  pub readonly is_live: List<Bool>,     // For each pipe, whether it's still in the model.
  pub readonly fixed_nodes: Set<Size>,  // Tanks, and both sides of each valve and pump.
  merged_into: List<Size>,              // A node that hasn't been merged points to itself.
  homes: ProofOnly<List<Size>>,         // Where following `merged_into` ends.
}
  claim @homes.size == @merged_into.size
  claim every node, next in @merged_into {
    home_in(@homes, next) == @homes[node] and (next != node or @homes[node] == node)
  }
  claim every node in @homes { home_in(@homes, node) == node }
  claim every node in @homes { node >= @merged_into.size or @merged_into[node] == node }
  // Tanks, valves and pumps stay where they are.
  claim every placed in @original.tanks { @fixed_nodes.has(placed.node) }
  claim every link in @original.devices {
    @fixed_nodes.has(link.from) and @fixed_nodes.has(link.to)
  }
  claim every node, home in @homes {
    if @fixed_nodes.has(node) { home == node }
  }
  // A node stays in its zone, and enters no other unless it's merged into a fixed node.
  claim every zone: Set<Size> {
    if rules.is_enclosed(@original, zone) { respects(@homes, @fixed_nodes, zone) }
  }

spec fn home_in(homes: [Size], node: Size) -> Size {
  if node < homes.size { homes[node] } else { node }
}

spec fn respects(homes: [Size], fixed_nodes: Set<Size>, zone: Set<Size>) -> Bool {
  every node, home in homes {
    if zone.has(node) { zone.has(home) } else { fixed_nodes.has(home) or not zone.has(home) }
  }
}

pub fn Skeleton.new(original: Network) -> Skeleton {
  var fixed_nodes = Set<Size>()
  for placed in original.tanks { fixed_nodes.add(placed.node) }
  for link in original.devices {
    fixed_nodes.add(link.from)
    fixed_nodes.add(link.to)
  }

  merged_into = List.filled_by(original.nodes.size, node => Size(node))
  Skeleton {
    original,
    is_live: List.filled(original.pipes.size, true),
    fixed_nodes,
    homes: proof_only(merged_into),
    merged_into,
  }
}

// The node that an original node is now a part of.
pub fn Skeleton.home(self, node: Size) -> Size {
  claim result == home_in(@homes, node)

  var at = node
  while @merged_into[at] != at {
    invariant home_in(@homes, at) == home_in(@homes, node)

    at = @merged_into[at]
  }

  at
}

pub fn Skeleton.ends(self, pipe: Size) -> (Size, Size) {
  (@home(@original.pipes[pipe].from), @home(@original.pipes[pipe].to))
}

pub fn Skeleton.other_end(self, pipe: Size, node: Size) -> Size {
  (from, to) = @ends(pipe)
  if from == node { return to }
  if to != node { panic("the pipe doesn't end at that node") }
  from
}

// Removes a pipe by merging one of its ends, `node`, into the other.
pub fn Skeleton.contract(edit self, pipe: Size, node: Size) {
  require not @fixed_nodes.has(node)

  into = @other_end(pipe, node)
  @merged_into[node] = into
  @homes = proof_only(@homes.map(home => if home == node { into } else { home }))
  @is_live[pipe] = false
}

// Removes a pipe that joins the same two nodes as `kept` does.
pub fn Skeleton.remove_twin(edit self, pipe: Size, kept: Size) {
  require pipe != kept and @is_live[kept]

  (from, to) = @ends(pipe)
  if @other_end(kept, from) != to { panic("the pipes aren't parallel") }
  @is_live[pipe] = false
}

// Removes a pipe if it comes back to the node that it leaves, and says whether it did.
pub fn Skeleton.remove_if_loop(edit self, pipe: Size) -> Bool {
  (from, to) = @ends(pipe)
  if from == to { @is_live[pipe] = false }
  from == to
}

// The network that's left. `combined` has the dimensions and stretches that each pipe now has.
pub fn Skeleton.network(self, combined: [Pipe]) -> Network {
  var pipes = List<Pipe>()
  for pipe, is_live in @is_live {
    if not is_live { continue }
    (from, to) = @ends(pipe)
    pipes.push(Pipe { ..combined[pipe], from, to })
  }

  taps = @original.taps.map(placed => PlacedTap { ..placed, node: @home(placed.node) })
  Network { ..@original, pipes, taps }
}
