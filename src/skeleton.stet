// The only ways in which simplifying may change what's connected to what: a pipe shrinks until its
// ends are one node, or a pipe that adds no connection is taken out. Which steps to take is
// decided elsewhere, so a mistake there can't break the rules about taps and valves.
import ./network { Network, Pipe, PlacedTap }

// Pipes and nodes are named by their positions in `original`.
pub type Skeleton {
  pub readonly original: Network,
  pub readonly is_live: List<Bool>,     // For each pipe, whether it's still in the model.
  pub readonly fixed_nodes: Set<Size>,  // Tanks, and both sides of each valve and pump.
  merged_into: List<Size>,              // A node that hasn't been merged points to itself.
}

pub fn Skeleton.new(original: Network) -> Skeleton {
  var fixed_nodes = Set<Size>()
  for placed in original.tanks { fixed_nodes.add(placed.node) }
  for link in original.devices {
    fixed_nodes.add(link.from)
    fixed_nodes.add(link.to)
  }

  Skeleton {
    original,
    is_live: List.filled(original.pipes.size, true),
    fixed_nodes,
    merged_into: List.filled_by(original.nodes.size, node => Size(node)),
  }
}

// The node that an original node is now a part of.
pub fn Skeleton.home(self, node: Size) -> Size {
  var at = node
  while @merged_into[at] != at { at = @merged_into[at] }
  at
}

pub fn Skeleton.ends(self, pipe: Size) -> (Size, Size) {
  (@home(@original.pipes[pipe].from), @home(@original.pipes[pipe].to))
}

pub fn Skeleton.other_end(self, pipe: Size, node: Size) -> Size {
  (from, to) = @ends(pipe)
  if from == node { return to }
  if to != node { panic("the pipe doesn't end at that node") }
  from
}

// Removes a pipe by merging one of its ends, `node`, into the other.
pub fn Skeleton.contract(edit self, pipe: Size, node: Size) {
  require not @fixed_nodes.has(node)

  @merged_into[node] = @other_end(pipe, node)
  @is_live[pipe] = false
}

// Removes a pipe that joins the same two nodes as `kept` does.
pub fn Skeleton.remove_twin(edit self, pipe: Size, kept: Size) {
  require pipe != kept and @is_live[kept]

  (from, to) = @ends(pipe)
  if @other_end(kept, from) != to { panic("the pipes aren't parallel") }
  @is_live[pipe] = false
}

// Removes a pipe if it comes back to the node that it leaves, and says whether it did.
pub fn Skeleton.remove_if_loop(edit self, pipe: Size) -> Bool {
  (from, to) = @ends(pipe)
  if from == to { @is_live[pipe] = false }
  from == to
}

// The network that's left. `combined` has the dimensions and stretches that each pipe now has.
pub fn Skeleton.network(self, combined: [Pipe]) -> Network {
  var pipes = List<Pipe>()
  for pipe, is_live in @is_live {
    if not is_live { continue }
    (from, to) = @ends(pipe)
    pipes.push(Pipe { ..combined[pipe], from, to })
  }

  taps = @original.taps.map(placed => PlacedTap { ..placed, node: @home(placed.node) })
  Network { ..@original, pipes, taps }
}
