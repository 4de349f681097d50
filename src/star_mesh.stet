// Solves a network of linear conductances: given what flows in at each node, it finds each node's
// potential above the ground.
//
// Nodes are eliminated one at a time, and each one's star of links becomes a mesh between its
// neighbors. That never subtracts, so it stays accurate when conductances differ hugely, as those
// of an open valve and a long thin pipe do.

// All that depends only on what's linked to what. A node's rank is its turn to be eliminated.
pub type Mesh {
  ranks: List<Size>,
  // Each rank's star is a run of arms, which lead to later ranks in rising order.
  starts: List<Size>,
  arms: List<u32>,
  link_arms: List<Size?>,  // None for a link that returns to its own node.
}

// For each rank, its star's total conductance, and for each arm, its share of that.
pub type Weights { totals: List<F64>, shares: List<F64> }

pub fn Mesh.new(node_count: Size, ground: Size, links: [(Size, Size)]) -> Mesh {
  stars = eliminate(node_count, ground, links)
  var ranks = List.filled(node_count, Size(node_count - 1))
  for rank, star in stars { ranks[star.node] = rank }

  var starts: List<Size> = [0], arms = List<u32>()
  for star in stars {
    arms.append(star.neighbors.map(node => u32(ranks[node])).sorted())
    starts.push(arms.size)
  }

  link_arms = links.map(((from, to)) => {
    (early, late) = (min(ranks[from], ranks[to]), max(ranks[from], ranks[to]))
    if early == late { return none }
    some(
      Size(
        starts[early] + arms[starts[early]..starts[early + 1]].partition_point(arm => arm < late)
      )
    )
  })

  Mesh { ranks, starts, arms, link_arms }
}

data Star { node: Size, neighbors: List<Size> }

// Takes the node with the fewest neighbors each time, which keeps the meshes small.
fn eliminate(node_count: Size, ground: Size, links: [(Size, Size)]) -> List<Star> {
  var neighbors = List.filled(node_count, Set<Size>())
  for (from, to) in links {
    if from == to { continue }
    neighbors[from].add(to)
    neighbors[to].add(from)
  }

  var queue = Heap<(Size, Size)>(), is_queued = List.filled_by(node_count, node => node != ground)
  for node, around in neighbors { queue.push((around.size, node), (a, b) => a < b) }

  var stars = List<Star>()
  while queue.pop((a, b) => a < b) is some((count, node)) {
    if not is_queued[node] or count != neighbors[node].size { continue }
    is_queued[node] = false
    around = replace(edit neighbors[node], Set()).keys()
    for neighbor in around {
      edit others = neighbors[neighbor]
      _ = others.swap_remove(node)
      for other in around {
        if other != neighbor { others.add(other) }
      }

      queue.push((others.size, neighbor), (a, b) => a < b)
    }

    stars.push(Star { node, neighbors: around })
  }

  stars
}

// Takes each link's conductance, in the order that the links were given.
pub fn Mesh.weigh(self, conductances: [F64]) -> Weights {
  var shares = List.filled(@arms.size, 0.0), totals = List<F64>()
  for link, conductance in conductances {
    if @link_arms[link] is some(arm) { shares[arm] += conductance }
  }

  for rank in 0..@starts.size - 1 {
    (start, end) = (@starts[rank], @starts[rank + 1])
    total = shares[start..end].sum()
    totals.push(total)
    for arm in start..end {
      share = shares[arm] / total
      shares[arm] = share

      // The neighbor's own star has an arm to each of this one's later neighbors.
      var onward = @starts[@arms[arm]]
      for other in arm + 1..end {
        while @arms[onward] != @arms[other] { onward += 1 }
        shares[onward] += share * shares[other]
      }
    }
  }

  Weights { totals, shares }
}

// A node with no links has a potential of 0. Any other must have a way to the ground.
pub fn Mesh.potentials(self, weights: Weights, inflows: [F64]) -> List<F64> {
  var values = List.filled(@ranks.size, 0.0)
  for node, inflow in inflows { values[@ranks[node]] = inflow }
  for rank in 0..weights.totals.size {
    inflow = values[rank]
    for arm in @starts[rank]..@starts[rank + 1] {
      values[@arms[arm]] += weights.shares[arm] * inflow
    }
  }

  values[weights.totals.size] = 0.0
  for rank, total in reverse weights.totals {
    (start, end) = (@starts[rank], @starts[rank + 1])
    var potential = if start == end { 0.0 } else { values[rank] / total }
    for arm in start..end { potential += weights.shares[arm] * values[@arms[arm]] }
    values[rank] = potential
  }

  @ranks.map(rank => values[rank])
}
