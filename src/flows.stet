// Works out a circuit's flows and heads, by Newton's method.
//
// Every estimate meets the demands exactly, but a link may be out of balance: its flow loses more
// or less than the difference between its ends' heads. The estimate would be exact if each such
// link had a booster that made up for that, and a booster changes no head by more than its own. So
// the imbalances add up to a bound on the error in every head.
import ./circuit { Circuit, Link }
import ./star_mesh { Mesh, Weights }

const settled_m = 1e-8    // Improving stops at this error.
const tolerable_m = 1e-3  // With a larger one, there's no answer.
const max_steps = 200     // Real networks take about ten.

// Newton's method divides by each link's slope, which is 0 with no flow or no resistance. These
// floors affect only how fast it converges.
const least_friction_m = 1e-12
const least_slope = 1e-12

pub data Unsolved {}

pub type Estimate {
  pub readonly heads: List<F64>,
  flows: List<F64>,
  frictions: List<F64>,  // The head that each link loses at its flow.
  tree: List<Branch>,
  imbalance_m: F64 = 0.0,
  rounding_m: F64 = 0.0,  // What floating point may hide, at heads of this size.
}

// The link by which a node hangs from a tank, or from a node that's earlier in the tree.
data Branch { node: Size, link: Size }

pub type Solver { circuit: Circuit, links_at: List<List<Size>>, mesh: Mesh }

// The circuit with each link's curve replaced by a straight line.
data Linear { conductances: List<F64>, weights: Weights }

// No head is further than this from the truth.
pub fn Estimate.error_m(self) -> F64 { @imbalance_m + @rounding_m }

// Whether improving it would be in vain, which it also is once a number has overflowed.
fn Estimate.is_settled(self) -> Bool { not @imbalance_m > settled_m + @rounding_m }

pub fn Solver.new(take circuit: Circuit) -> Solver {
  // The tanks' heads don't change, so together they're the ground for changes in head.
  ground: Size = circuit.demands.size
  grounded =
    List.filled_by(ground, node => if circuit.tank_heads.has(node) { ground } else { Size(node) })
  ends = circuit.links.map(link => (grounded[link.from], grounded[link.to]))
  Solver { links_at: circuit.links_at_nodes(), mesh: Mesh(ground + 1, ground, ends), circuit }
}

pub fn Solver.solve(self) -> Estimate {
  claim if succeeds { result.error_m() <= tolerable_m }

  var estimate = @first_estimate()
  for _ in 0..max_steps {
    if estimate.is_settled() { break }
    @improve(edit estimate)
  }

  if not estimate.error_m() <= tolerable_m { fail Unsolved {} }
  estimate
}

// All of the water goes by the tree.
fn Solver.first_estimate(self) -> Estimate {
  nothing = List.filled(@circuit.links.size, 0.0)
  var estimate = Estimate {
    heads: List.filled_by(@circuit.demands.size, node => @circuit.tank_heads.get(node) else 0.0),
    flows: nothing,
    frictions: nothing,
    tree: @grow_tree(),
  }

  var flows = copy nothing
  @meet_demands(edit flows, estimate.tree)
  @set_flows(edit estimate, flows)
  for branch in estimate.tree {
    link = @circuit.links[branch.link]
    imbalance = estimate.imbalance(link, branch.link)
    estimate.heads[branch.node] += if branch.node == link.from { imbalance } else { -imbalance }
  }

  @measure(edit estimate)
  estimate
}

// The tree takes the links that resist least, since it makes up for rounding in the other flows.
fn Solver.grow_tree(self) -> List<Branch> {
  var tree = List<Branch>(), is_reached = List.filled(@links_at.size, false)
  var queue = Heap<(F64, Size, Size?)>()
  for tank, _ in @circuit.tank_heads { queue.push((-1.0, tank, none), (a, b) => a.0 < b.0) }
  while queue.pop((a, b) => a.0 < b.0) is some((_, node, way_in)) {
    if replace(edit is_reached[node], true) { continue }
    if way_in is some(link) { tree.push(Branch { node, link }) }
    for at in @links_at[node] {
      link = @circuit.links[at]
      onward = link.other_end(node)
      if not is_reached[onward] {
        queue.push((link.resistance, onward, at), (a, b) => a.0 < b.0)
      }
    }
  }

  tree
}

// Sets the flows in the tree so that every node gets its demand, whatever the other links carry.
fn Solver.meet_demands(self, edit flows: List<F64>, tree: [Branch]) {
  for branch in tree { flows[branch.link] = 0.0 }
  var needs = copy @circuit.demands
  for at, link in @circuit.links {
    needs[link.from] += flows[at]
    needs[link.to] -= flows[at]
  }

  for branch in reverse tree {
    link = @circuit.links[branch.link]
    need = needs[branch.node]
    flows[branch.link] = if branch.node == link.to { need } else { -need }
    needs[link.other_end(branch.node)] += need
  }
}

fn Solver.set_flows(self, edit estimate: Estimate, take flows: List<F64>) {
  for at, link in @circuit.links {
    if flows[at] != estimate.flows[at] { estimate.frictions[at] = link.friction(flows[at]) }
  }

  estimate.flows = flows
}

fn Estimate.imbalance(self, link: Link, at: Size) -> F64 {
  @frictions[at] - (@heads[link.from] - @heads[link.to])
}

fn Solver.measure(self, edit estimate: Estimate) {
  var imbalance_m = 0.0, heads_m = 0.0
  for at, link in @circuit.links {
    imbalance_m += estimate.imbalance(link, at).abs()
    heads_m += estimate.heads[link.from].abs() + estimate.heads[link.to].abs()
  }

  estimate.imbalance_m = imbalance_m
  estimate.rounding_m = 4.0 * F64.epsilon() * heads_m
}

// A link with little flow takes its slope from the flow that its imbalance would drive, which keeps
// the step from overshooting.
fn Solver.linearize(self, estimate: Estimate) -> Linear {
  conductances = List.filled_by(@circuit.links.size, at => {
    link = @circuit.links[at]
    friction =
      max(estimate.frictions[at].abs(), estimate.imbalance(link, at).abs()) + least_friction_m
    flow = (friction / link.resistance).pow(1.0 / link.exponent)
    1.0 / (link.exponent * friction / flow + least_slope)
  })

  Linear { weights: @mesh.weigh(conductances), conductances }
}

fn Solver.improve(self, edit estimate: Estimate) {
  linear = @linearize(estimate)

  // Each link's flow first moves to suit the heads, and then the heads to suit the demands.
  var flows = copy estimate.flows, inflows = List.filled(estimate.heads.size, 0.0)
  for at, link in @circuit.links {
    excess = linear.conductances[at] * estimate.imbalance(link, at)
    flows[at] -= excess
    inflows[link.from] += excess
    inflows[link.to] -= excess
  }

  rises = @mesh.potentials(linear.weights, inflows)
  for at, link in @circuit.links {
    flows[at] += linear.conductances[at] * (rises[link.from] - rises[link.to])
  }

  @meet_demands(edit flows, estimate.tree)
  for node, edit head in estimate.heads { head += rises[node] }
  @set_flows(edit estimate, flows)
  @measure(edit estimate)
}
