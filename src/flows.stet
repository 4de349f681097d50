// Works out a circuit's flows and heads, by Newton's method.
//
// Every estimate meets the demands exactly, but a link may be out of balance: its flow loses more
// or less than the difference between its ends' heads. The estimate would be exact if each such
// link had a booster that made up for that, and a booster changes no head by more than its own. So
// the imbalances add up to a bound on the error in every head.
import ./circuit { Circuit, Link }
import ./star_mesh { Mesh, Weights }

const settled_m = 1e-8    // Improving stops at this error.
const tolerable_m = 1e-3  // With a larger one, there's no answer.
const max_steps = 200     // Real networks take about ten, and a few more for each pump.

// Newton's method divides by each link's slope, which is 0 with no flow or no resistance. These
// floors affect only how fast it converges.
const least_friction_m = 1e-12
const least_slope = 1e-12

pub data Unsolved {}

pub type Estimate {
  pub readonly heads: List<F64>,
  demands: List<F64>,
  flows: List<F64>,
  frictions: List<F64>,  // The head that each link loses at its flow.
  // The pumps that stand still, since they'd run backward. Water can reach every node without them,
  // so where nothing is drawn, the head is that of a pump that leads there.
  stalled: Set<Size> = Set(),
  tree: List<Branch>,
  imbalance_m: F64 = 0.0,
  rounding_m: F64 = 0.0,  // What floating point may hide, at heads of this size.
}

// The link by which a node hangs from a tank, or from a node that's earlier in the tree.
data Branch { node: Size, link: Size }

pub type Solver {
  circuit: Circuit,
  links_at: List<List<Size>>,
  pumps: List<Size>,
  mesh: Mesh,
  linear: Linear? = none,
}

// The circuit with each link's curve replaced by a straight line. Making one costs more than the
// rest of a step, so it's kept for as long as its steps do well.
data Linear { stalled: Set<Size>, conductances: List<F64>, weights: Weights }

// A change in where some water is drawn, with the flow that each link on the way would then carry.
pub type Move {
  flow: F64,
  from: Size,
  to: Size,
  new_flows: List<(Size, F64)> = [],
  pub readonly reach_m: F64 = 0.0,  // It adds no more than this to an estimate's error.
}

// No head is further than this from the truth.
pub fn Estimate.error_m(self) -> F64 { @imbalance_m + @rounding_m }

pub fn Estimate.is_usable(self) -> Bool { @error_m() <= tolerable_m }

// Whether improving it would be in vain, which it also is once a number has overflowed.
fn Estimate.is_settled(self) -> Bool { not @imbalance_m > settled_m + @rounding_m }

pub fn Solver.new(take circuit: Circuit) -> Solver {
  // The tanks' heads don't change, so together they're the ground for changes in head.
  ground: Size = circuit.demands.size
  grounded =
    List.filled_by(ground, node => if circuit.tank_heads.has(node) { ground } else { Size(node) })
  ends = circuit.links.map(link => (grounded[link.from], grounded[link.to]))
  var pumps = List<Size>()
  for at, link in circuit.links {
    if link.is_pump() { pumps.push(at) }
  }

  Solver {
    links_at: circuit.links_at_nodes(),
    pumps,
    mesh: Mesh(ground + 1, ground, ends),
    circuit,
  }
}

pub fn Solver.solve(edit self) -> Estimate {
  claim if succeeds { result.error_m() <= tolerable_m }

  var estimate = @first_estimate()
  @refine(edit estimate, _ => false)
  if not estimate.is_usable() { fail Unsolved {} }
  estimate
}

// Improves an estimate until it's good enough for the caller, or as good as it can be.
pub fn Solver.refine(edit self, edit estimate: Estimate, is_enough: fn(Estimate) -> Bool) {
  for _ in 0..max_steps + 10 * @pumps.size {
    if estimate.is_settled() or is_enough(estimate) { break }
    if not (@linear is some(kept) and kept.stalled == estimate.stalled) {
      @linear = @linearize(estimate)
    }

    before_m = estimate.imbalance_m
    @improve(edit estimate)
    if not estimate.imbalance_m < before_m / 4.0 { @linear = none }
  }
}

// Plans to draw some flow at `to` that's now drawn at `from`. Pipes must lead there.
pub fn Solver.plan_move(self, estimate: Estimate, flow: F64, from: Size, to: Size) -> Move {
  // Searching from the far end leaves each node with its next link on the way there.
  var ways = Map<Size, Size>(), frontier: List<Size> = [to], searched = 0
  while not ways.has(from) {
    node = frontier[searched]
    searched += 1
    for at in @links_at[node] {
      onward = @circuit.links[at].other_end(node)
      if @circuit.links[at].is_pump() or ways.has(onward) { continue }
      ways[onward] = at
      frontier.push(onward)
    }
  }

  var move = Move { flow, from, to }, stop = from
  while stop != to {
    at = ways.get(stop) else panic("the search came this way")
    link = @circuit.links[at]
    new_flow = estimate.flows[at] + if stop == link.from { flow } else { -flow }
    move.new_flows.push((at, new_flow))
    move.reach_m += (link.friction(new_flow) - estimate.frictions[at]).abs()
    stop = link.other_end(stop)
  }

  move
}

pub fn Solver.make_move(self, edit estimate: Estimate, move: Move) {
  estimate.demands[move.from] -= move.flow
  estimate.demands[move.to] += move.flow
  for (at, flow) in move.new_flows {
    estimate.flows[at] = flow
    estimate.frictions[at] = @circuit.links[at].friction(flow)
  }

  @measure(edit estimate)
}

// All of the water goes by the tree.
fn Solver.first_estimate(self) -> Estimate {
  nothing = List.filled(@circuit.links.size, 0.0)
  var estimate = Estimate {
    heads: List.filled_by(@circuit.demands.size, node => @circuit.tank_heads.get(node) else 0.0),
    demands: @circuit.demands,
    flows: nothing,
    frictions: nothing,
    tree: @grow_tree(Set()),
  }

  var flows = copy nothing
  @meet_demands(edit flows, estimate)
  @set_flows(edit estimate, flows)
  for branch in estimate.tree {
    link = @circuit.links[branch.link]
    imbalance = estimate.imbalance(link, branch.link)
    estimate.heads[branch.node] += if branch.node == link.from { imbalance } else { -imbalance }
  }

  @measure(edit estimate)
  estimate
}

// The tree takes the links that resist least, since it makes up for rounding in the other flows.
fn Solver.grow_tree(self, stalled: Set<Size>) -> List<Branch> {
  var tree = List<Branch>(), is_reached = List.filled(@links_at.size, false)
  var queue = Heap<(F64, Size, Size?)>()
  for tank, _ in @circuit.tank_heads { queue.push((-1.0, tank, none), (a, b) => a.0 < b.0) }
  while queue.pop((a, b) => a.0 < b.0) is some((_, node, way_in)) {
    if replace(edit is_reached[node], true) { continue }
    if way_in is some(link) { tree.push(Branch { node, link }) }
    for at in @links_at[node] {
      link = @circuit.links[at]
      onward = link.other_end(node)
      if is_reached[onward] or (link.is_pump() and (node == link.to or stalled.has(at))) {
        continue
      }

      queue.push((link.resistance, onward, at), (a, b) => a.0 < b.0)
    }
  }

  tree
}

// Sets the flows in the tree so that every node gets its demand, whatever the other links carry.
fn Solver.meet_demands(self, edit flows: List<F64>, estimate: Estimate) {
  for branch in estimate.tree { flows[branch.link] = 0.0 }
  var needs = copy estimate.demands
  for at, link in @circuit.links {
    needs[link.from] += flows[at]
    needs[link.to] -= flows[at]
  }

  for branch in reverse estimate.tree {
    link = @circuit.links[branch.link]
    need = needs[branch.node]
    flows[branch.link] = if branch.node == link.to { need } else { -need }
    needs[link.other_end(branch.node)] += need
  }
}

fn Solver.set_flows(self, edit estimate: Estimate, take flows: List<F64>) {
  for at, link in @circuit.links {
    if flows[at] != estimate.flows[at] { estimate.frictions[at] = link.friction(flows[at]) }
  }

  estimate.flows = flows
}

fn Estimate.imbalance(self, link: Link, at: Size) -> F64 {
  @frictions[at] - link.lift_m - (@heads[link.from] - @heads[link.to])
}

fn Solver.measure(self, edit estimate: Estimate) {
  var imbalance_m = 0.0, heads_m = 0.0
  for at, link in @circuit.links {
    imbalance = estimate.imbalance(link, at)
    is_held_back = link.is_pump() and imbalance > 0.0 and estimate.stalled.has(at)
    if not is_held_back { imbalance_m += imbalance.abs() }
    heads_m += estimate.heads[link.from].abs() + estimate.heads[link.to].abs()
  }

  estimate.imbalance_m = imbalance_m
  estimate.rounding_m = 4.0 * F64.epsilon() * heads_m
}

// A link with little flow takes its slope from the flow that its imbalance would drive, which keeps
// the step from overshooting.
fn Solver.linearize(self, estimate: Estimate) -> Linear {
  conductances = List.filled_by(@circuit.links.size, at => {
    if estimate.stalled.has(at) { return 0.0 }
    link = @circuit.links[at]
    friction =
      max(estimate.frictions[at].abs(), estimate.imbalance(link, at).abs()) + least_friction_m
    flow = (friction / link.resistance).pow(1.0 / link.exponent)
    1.0 / (link.exponent * friction / flow + least_slope)
  })

  Linear { stalled: estimate.stalled, weights: @mesh.weigh(conductances), conductances }
}

fn Solver.improve(self, edit estimate: Estimate) {
  linear = @linear else panic("the circuit was linearized")

  // Each link's flow first moves to suit the heads, and then the heads to suit the demands.
  var flows = copy estimate.flows, inflows = List.filled(estimate.heads.size, 0.0)
  for at, link in @circuit.links {
    excess = linear.conductances[at] * estimate.imbalance(link, at)
    flows[at] -= excess
    inflows[link.from] += excess
    inflows[link.to] -= excess
  }

  rises = @mesh.potentials(linear.weights, inflows)
  for at, link in @circuit.links {
    flows[at] += linear.conductances[at] * (rises[link.from] - rises[link.to])
  }

  @meet_demands(edit flows, estimate)
  for node, edit head in estimate.heads { head += rises[node] }
  @advance(edit estimate, flows)
}

// Takes the flows toward a target, but not past where a pump stalls, and not far past the best
// point on the way. Steps that overshoot could stall and restart the same pumps for ever.
fn Solver.advance(self, edit estimate: Estimate, target: [F64]) {
  start = estimate.flows
  changes = List.filled_by(start.size, at => target[at] - start[at])
  pull = @pull_along(estimate, changes)
  var stall = @first_stall(estimate, target)
  var fraction = stall?.fraction else 1.0
  loop {
    var flows = List.filled_by(start.size, at => start[at] + fraction * changes[at])
    if stall is some(found) { flows[found.pump] = 0.0 }
    @set_flows(edit estimate, flows)
    is_overshot = pull > 0.0 and @pull_along(estimate, changes) < -pull / 4.0
    if not is_overshot or fraction < F64.epsilon() { break }
    fraction /= 2.0
    stall = none
  }

  if stall is some(found) {
    estimate.stalled.add(found.pump)
    estimate.tree = found.tree
  }

  @measure(edit estimate)
  if stall is none { @restart_pumps(edit estimate) }
}

// How strongly the imbalances favor these changes in the flows. It's 0 at the best point.
fn Solver.pull_along(self, estimate: Estimate, changes: [F64]) -> F64 {
  var pull = 0.0
  for at, link in @circuit.links { pull -= changes[at] * estimate.imbalance(link, at) }
  pull
}

// A pump's flow comes to 0 after this fraction of a step. The tree does without it.
data Stall { pump: Size, fraction: F64, tree: List<Branch> }

// A pump that's the only way to some nodes is left running. It carries their demand and whatever
// other pumps take from them, so it can't run backward unless one of those does.
fn Solver.first_stall(self, estimate: Estimate, flows: [F64]) -> Stall? {
  reversals = @pumps.filter(pump => flows[pump] < 0.0).map(pump => {
    before = max(estimate.flows[pump], 0.0)
    (before / (before - flows[pump]), pump)
  })

  for (fraction, pump) in reversals.sorted_by(reversal => reversal.0) {
    tree = @grow_tree(Set.of(estimate.stalled.keys() + [pump]))
    if tree.size == estimate.tree.size { return Stall { pump, fraction, tree } }
  }

  none
}

// Restarts the stalled pumps that would push water forward, however the other links settle.
fn Solver.restart_pumps(self, edit estimate: Estimate) {
  pushes = Map.of(estimate.stalled.keys(), pump => {
    (pump, max(-estimate.imbalance(@circuit.links[pump], pump), 0.0))
  })

  unsettled_m = estimate.imbalance_m - pushes.values().sum()
  for pump, push in pushes {
    if push > 0.0 and push > 2.0 * unsettled_m { _ = estimate.stalled.swap_remove(pump) }
  }
}
