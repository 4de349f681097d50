// Decides which dead ends to trim and which pipes to combine, least harmful step first.
import ./abandoned { Abandoned, Cleared }
import ./gauge { Gauge }
import ./network { Network, Pipe, Stretch }
import ./resistance { Dimensions, Formula }
import ./rules
import ./shortest { Search, Walk }
import ./skeleton { Skeleton }

pub data Goal { trim_m: F64, max_junctions: Size? = none, drop_abandoned: Bool = false }

// Why simplifying left a stretch out.
pub table Omission | text: Str {
  dead_end         | "trimmed dead end"
  idle_loop        | "loop with no flow"
}

pub data Omitted { stretch: Stretch, reason: Omission }
pub data Model { network: Network, omitted: List<Omitted>, abandoned: Abandoned }
pub data TooManyJunctions { fewest: Size, allowed: Size }

// The kinds of step, in the order that they're tried. The first two are always taken. The last
// changes flows along a chain, so it's taken only while the model is too large.
type Action = trim | join_chain | join_chain_moving_taps

// Every step merges `node` into its neighbor `into`.
data Step { action: Action, cost: F64, node: Size, into: Size }

data NodeState {
  pipe_to: Map<Size, Size> = Map(),  // By neighbor. Parallel pipes are combined as they're added.
  liters_per_day: Int = 0,
  // The longest dead end that was trimmed here, so that a long one can't go bit by bit.
  trimmed_m: F64 = 0.0,
}

type Simplifier {
  skeleton: Skeleton,
  formula: Formula,
  goal: Goal,
  combined: List<Pipe>,
  absorbed: List<List<Size>>,  // For each pipe, the others that have been combined into it.
  nodes: List<NodeState>,
  omitted: List<Omitted> = [],
  gauge: Gauge?,
  // The steps that the gauge refused in this round.
  passed_over: Set<(Action, Size, Size)> = Set(),
}

// With a gauge, only the steps that it allows are taken. They come in the same order whatever the
// limit, so the count that a refusal gives is a limit that can be met.
pub fn simplify(
  original: Network,
  formula: Formula,
  goal: Goal,
  take gauge: Gauge? = none,
) -> Model {
  claim if succeeds { rules.has_same_equipment(original, result.network) }
  claim if succeeds { rules.taps_pass_no_device(original, result.network) }
  claim if succeeds { rules.taps_keep_their_supply(original, result.network) }
  claim if succeeds { rules.joins_nothing_new(original, result.network) }
  claim if succeeds { result.leaves_out(original, goal) }

  // Only a limit can make it fail, and a model that's returned is within the limit.
  claim if goal.max_junctions is none { succeeds }
  claim if succeeds and goal.max_junctions is some(limit) {
    result.network.junctions().size <= limit
  }

  // It never adds a junction, so a limit that the network already meets is never refused.
  claim if original.junctions() returns mapped {
    if succeeds {
      result.network.junctions().size <= mapped.size
    } else {
      goal.max_junctions is some(limit) and mapped.size > limit
    }
  }

  cleared = if goal.drop_abandoned {
    abandoned.clear(original)
  } else {
    Cleared { network: original }
  }

  if goal.drop_abandoned {
    proof abandoned.sources_stay(original, cleared.network)
  }

  var simplifier = Simplifier(cleared.network, formula, goal, gauge)
  simplifier.take_steps()
  reduced = simplifier.skeleton.network(simplifier.combined)
  fewest = reduced.junctions().size
  prove if original.junctions() returns mapped { fewest <= mapped.size } by {
    fewer_keys(reduced.junctions(), original.junctions())
  }

  if goal.max_junctions is some(allowed) and fewest > allowed {
    fail TooManyJunctions { fewest, allowed }
  }

  Model { network: reduced, omitted: simplifier.omitted, abandoned: cleared.abandoned }
}

// With `drop_abandoned`, no abandoned node is in the model, and just the abandoned stretches are
// listed as such. Without it, none is.
pub spec fn Model.leaves_out(self, original: Network, goal: Goal) -> Bool {
  if not goal.drop_abandoned { return @abandoned.stretches.is_empty() }
  identical(@abandoned.stretches, rules.abandoned_stretches(original)) and every node: Size {
    if rules.is_junction(@network, node) { not rules.is_abandoned(original, node) }
  }
}

fn Simplifier.new(
  take original: Network,
  formula: Formula,
  goal: Goal,
  take gauge: Gauge?,
) -> Simplifier {
  claim identical(result.skeleton.original, original)

  var nodes = List.filled(original.nodes.size, NodeState {})
  for placed in original.taps {
    nodes[placed.node].liters_per_day += placed.tap.liters_per_day
  }

  pipe_count = original.pipes.size
  var simplifier = Simplifier {
    formula,
    goal,
    combined: original.pipes,
    absorbed: List.filled(pipe_count, []),
    nodes,
    gauge,
    skeleton: Skeleton(original),
  }

  for pipe in 0..pipe_count { simplifier.attach(pipe) }
  simplifier
}

fn Simplifier.take_steps(edit self) {
  claim identical(@skeleton.original, old @skeleton.original)

  var junction_count: Int = @skeleton.network(@combined).junctions().size
  loop {
    before = junction_count
    @take_round(edit junction_count)

    // Later moves may have shifted the pressures back, and made room for a step that was refused.
    if @passed_over.is_empty() or junction_count == before or not @is_too_large(junction_count) {
      break
    }

    @passed_over.clear()
  }
}

fn Simplifier.is_too_large(self, junction_count: Int) -> Bool {
  @goal.max_junctions is some(allowed) and junction_count > allowed
}

fn Simplifier.take_round(edit self, edit junction_count: Int) {
  claim identical(@skeleton.original, old @skeleton.original)

  var queue = Heap<Step>()
  for node in 0..@nodes.size {
    if @step_at(node) is some(step) { queue.push(step, is_sooner) }
  }

  while queue.pop(is_sooner) is some(step) {
    // A node is queued again whenever it changes, so an outdated step can be dropped.
    if @step_at(step.node) != step { continue }
    if step.action is :join_chain_moving_taps and not @is_too_large(junction_count) { break }
    if not @gauge_accepts(step) {
      @passed_over.add((step.action, step.node, step.into))
      if @step_at(step.node) is some(other_way) { queue.push(other_way, is_sooner) }
      continue
    }

    neighbors = @nodes[step.node].pipe_to.keys()
    @take_step(step)
    junction_count -= if @is_bare(step.into) { 2 } else { 1 }
    for neighbor in neighbors {
      if @step_at(neighbor) is some(next) { queue.push(next, is_sooner) }
    }
  }
}

// The gauge counts a step that it accepts as taken.
fn Simplifier.gauge_accepts(edit self, step: Step) -> Bool {
  edit gauge = @gauge else return true
  match step.action {
    :trim => gauge.try_trim(step.node, step.into)
    :join_chain => true
    :join_chain_moving_taps =>
      gauge.try_move(step.node, step.into, @nodes[step.node].liters_per_day)
  }
}

fn is_sooner(a: Step, b: Step) -> Bool {
  (Int(a.action), a.cost, a.node) < (Int(b.action), b.cost, b.node)
}

// The step that would remove this node, if there is one.
fn Simplifier.step_at(self, node: Size) -> Step? {
  state = @nodes[node]
  if state.pipe_to.size > 2 { return none }

  action: Action = if state.pipe_to.size == 1 {
    :trim
  } else if @skeleton.has_taps[node] {
    :join_chain_moving_taps
  } else {
    :join_chain
  }

  choices = state.pipe_to.keys().filter(other => {
    @skeleton.can_merge(node, other) and not @passed_over.has((action, node, other))
  })

  into = try choices.min_by(neighbor => @length_between(node, neighbor))
  distance = @length_between(node, into)
  cost = match action {
    :trim => @dead_end_length(node, into)
    // Joining the shortest pairs first keeps the skeleton's trails of merged nodes short.
    :join_chain => state.pipe_to.values().sum(pipe => @dimensions(pipe).length_m)
    // The extra liter keeps taps that have no demand in order of distance.
    :join_chain_moving_taps => distance * (F64(state.liters_per_day) + 1.0)
  }

  if action is :trim and cost > @goal.trim_m { return none }
  Step { action, cost, node, into }
}

fn Simplifier.take_step(edit self, step: Step) {
  shrunk = @detach(step.node, step.into)
  @skeleton.contract(shrunk, step.node)
  @nodes[step.into].liters_per_day += @nodes[step.node].liters_per_day

  if @nodes[step.node].pipe_to.keys() is [onward] {
    kept = @detach(step.node, onward)
    @absorb(kept, shrunk, @formula.in_series(@dimensions(kept), @dimensions(shrunk)))
    @attach(kept)
  } else {
    @nodes[step.into].trimmed_m = max(@nodes[step.into].trimmed_m, step.cost)
    @omit(shrunk, :dead_end)
  }
}

// The length of the dead end whose last pipe runs from `base` to `tip`. If that pipe is a combined
// one, the farthest tip may have been trimmed off part way along it, or off one side of a ring.
fn Simplifier.dead_end_length(self, tip: Size, base: Size) -> F64 {
  pipe = @pipe_between(tip, base)
  var length_m = @nodes[tip].trimmed_m + @dimensions(pipe).length_m
  if length_m > @goal.trim_m or @absorbed[pipe].is_empty() { return length_m }

  parts = (@absorbed[pipe] + [pipe]).map(part => @skeleton.original.pipes[part])
  for node, distance in distances_along(parts, base) {
    if node != base { length_m = max(length_m, distance + @nodes[node].trimmed_m) }
  }

  length_m
}

// How far each end of these pipes is from `start`, by the shortest way along them.
fn distances_along(pipes: [Pipe], start: Size) -> Map<Size, F64> {
  var neighbors = Map<Size, List<(Size, F64)>>()
  for pipe in pipes {
    neighbors.get_or_insert(pipe.from, []).push((pipe.to, pipe.dimensions.length_m))
    neighbors.get_or_insert(pipe.to, []).push((pipe.from, pipe.dimensions.length_m))
  }

  var search = Search<Walk>(), distances = Map<Size, F64>()
  search.offer(Walk { to: start, length_m: 0.0 })
  while search.next() is some(walk) {
    distances[walk.to] = walk.length_m
    for (to, length_m) in neighbors.get(walk.to) else panic("the node is an end of a pipe") {
      search.offer(Walk { to, length_m: walk.length_m + length_m })
    }
  }

  distances
}

// Records a pipe at both of its ends, unless it's a loop or runs beside another.
fn Simplifier.attach(edit self, pipe: Size) {
  (from, to) = @skeleton.ends(pipe)
  if @skeleton.remove_if_loop(pipe) {
    @omit(pipe, :idle_loop)
  } else if @nodes[from].pipe_to.get(to) is some(kept) {
    @skeleton.remove_twin(pipe, kept)
    @absorb(kept, pipe, @formula.in_parallel(@dimensions(kept), @dimensions(pipe)))
  } else {
    @nodes[from].pipe_to[to] = pipe
    @nodes[to].pipe_to[from] = pipe
  }
}

// Forgets the pipe between two neighbors, and returns it.
fn Simplifier.detach(edit self, a: Size, b: Size) -> Size {
  _ = @nodes[b].pipe_to.swap_remove(a)
  @nodes[a].pipe_to.swap_remove(b) else panic("the nodes are neighbors")
}

fn Simplifier.absorb(edit self, kept: Size, removed: Size, dimensions: Dimensions) {
  stretches = replace(edit @combined[removed].stretches, [])
  absorbed = replace(edit @absorbed[removed], [])
  @combined[kept].dimensions = dimensions
  pool(edit @combined[kept].stretches, stretches)
  pool(edit @absorbed[kept], absorbed)
  @absorbed[kept].push(removed)
}

// Always moving the shorter list keeps a long chain from taking quadratic time.
fn pool<T>(edit items: List<T>, take more: List<T>) {
  if more.size > items.size { swap(edit more, edit items) }
  items.append(more)
}

fn Simplifier.omit(edit self, pipe: Size, reason: Omission) {
  for stretch in @combined[pipe].stretches { @omitted.push(Omitted { stretch, reason }) }
}

fn Simplifier.dimensions(self, pipe: Size) -> Dimensions { @combined[pipe].dimensions }

fn Simplifier.pipe_between(self, a: Size, b: Size) -> Size {
  @nodes[a].pipe_to.get(b) else panic("the nodes are neighbors")
}

fn Simplifier.length_between(self, a: Size, b: Size) -> F64 {
  @dimensions(@pipe_between(a, b)).length_m
}

// Whether nothing is left at a node, as when a stray scrap of pipe has been trimmed away.
fn Simplifier.is_bare(self, node: Size) -> Bool {
  @nodes[node].pipe_to.is_empty()
    and not @skeleton.has_taps[node]
    and not @skeleton.fixed_nodes.has(node)
}

proof fn fewer_keys(some_of: Map<Size, Int>, all_of: Map<Size, Int>) {
  require every node: Size { all_of.has(node) or not some_of.has(node) }
  claim some_of.size <= all_of.size

  // Each key is one of the other map's, and none is there twice.
  pigeonhole(some_of.entry_list(), entry => entry.key, all_of.entry_list().map(entry => entry.key))
}
