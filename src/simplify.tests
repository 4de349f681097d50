import ./circuit { Peak }
import ./fixtures/networks { Camp, Meters, Part, SmallNode, hazen_williams, network_of }
import ./pressure
import ./supply

fn model_of(
  parts: [Part],
  max_junctions: Size? = none,
  formula: Formula = hazen_williams,
) -> Model {
  simplify(network_of(parts), formula, Goal { trim_m: 10.0, max_junctions })
}

// Each pipe as its two ends and its length.
fn Model.outline(self) -> List<Text> {
  @network.pipes
    .map(pipe => {
      "{min(pipe.from, pipe.to)}-{max(pipe.from, pipe.to)} {pipe.dimensions.length_m}"
    })
    .sorted()
}

fn Model.tap_nodes(self) -> List<Size> { @network.taps.map(placed => placed.node) }

test "chains and parallel runs inside one another become one pipe" {
  ring: List<Part> = [:pipe(1, 2, 40), :pipe(2, 3, 60), :pipe(3, 1, 100)]
  model = model_of(ring + [:tank(0), :pipe(0, 1, 100), :tap(3, 9)])
  expect model.outline() == ["0-3 200"]

  // 50 mm * (200 / (100 + 100 / 2^1.852))^(1 / 4.871)
  expect model.network.pipes[0].dimensions.diameter_mm.to_fixed(2) == "54.82"
}

test "a small dead end is trimmed, and its tap moves to where it branched off" {
  model = model_of([:tank(0), :pipe(0, 1, 50), :pipe(1, 2, 11), :pipe(1, 3, 10), :tap(3, 9)])
  expect model.outline() == ["0-1 50", "1-2 11"]
  expect model.tap_nodes() == [1]
  expect model.omitted.map(gone => (gone.stretch.line_id, gone.reason)) == [("3", :dead_end)]
}

test "a long dead end isn't trimmed away in short pieces" {
  model = model_of([:tank(0), :pipe(0, 1, 6), :pipe(1, 2, 6), :pipe(2, 3, 6), :pipe(3, 4, 6)])
  expect model.outline() == ["0-3 18"]
}

test "trimming stops at a valve" {
  expect model_of([:pipe(0, 1, 50), :valve(1, 2), :pipe(2, 3, 2), :tap(3, 9)]).tap_nodes() == [2]
}

test "trimming doesn't put a tap in a tank" {
  expect model_of([:tank(0), :pipe(0, 1, 2), :tap(1, 0)]).tap_nodes() == [1]
}

test "taps along a chain move only to meet the limit, the least disruptive first" {
  taps: List<Part> = [:tap(1, 900), :tap(2, 10), :tap(3, 5)]
  chain = taps + [:tank(0), :pipe(0, 1, 20), :pipe(1, 2, 50), :pipe(2, 3, 30)]
  expect model_of(chain).tap_nodes() == [1, 2, 3]
  expect model_of(chain, 3).tap_nodes() == [1, 2, 3]
  expect model_of(chain, 2).tap_nodes() == [1, 3, 3]
  expect model_of(chain, 1).tap_nodes() == [3, 3, 3]
  expect model_of(chain, 0) fails TooManyJunctions { fewest: 1, allowed: 0 }

  // Stray scraps and loops vanish, so they don't count against the limit.
  expect model_of(chain + [:pipe(5, 6, 1), :pipe(7, 7, 80)], 3).tap_nodes() == [1, 2, 3]
}

test "a tap between two tanks keeps its junction" {
  expect model_of(
    [:tank(0), :tank(2), :pipe(0, 1, 5), :pipe(1, 2, 5), :tap(1, 9)],
    0,
  ) fails TooManyJunctions { fewest: 1, .. }
}

// Mostly pipes and taps, since a network that's full of valves can't be simplified. The tree hangs
// each node from an earlier one, by a pipe that may be short enough to trim.
data Sample {
  tree: [(SmallNode, ShortMeters)?; 9],
  more_pipes: [(SmallNode, SmallNode, Meters)?; 4],
  taps: [(SmallNode, u16)?; 5],
  tank: SmallNode,
  others: [Part?; 3],
}

type ShortMeters = Int where 1 <= it <= 15

fn Sample.parts(self) -> List<Part> {
  var parts: List<Part> = [:tank(@tank)]
  for at, branch in @tree {
    if branch is some((parent, meters)) { parts.push(:pipe(parent % (at + 1), at + 1, meters)) }
  }

  for pipe in @more_pipes {
    if pipe is some((from, to, meters)) { parts.push(:pipe(from, to, meters)) }
  }

  for tap in @taps {
    if tap is some((node, liters)) { parts.push(:tap(node, liters)) }
  }

  parts + @others.filter_map(part => part)
}

// The model with no limit, and then under each tighter limit that can be met.
fn models_of(parts: [Part], formula: Formula = hazen_williams) -> List<Model> {
  var models: List<Model> = [model_of(parts, none, formula)]
  for limit in reverse 0..models[0].network.junctions().size {
    model = model_of(parts, limit, formula) catch _ { break }
    models.push(model)
  }

  models
}

// The nodes that plain pipes lead to from `start`.
fn zone_of(whole: Network, start: Size) -> Set<Size> {
  var zone = Set.of([start])
  for _ in whole.nodes {
    for pipe in whole.pipes {
      if zone.has(pipe.from) or zone.has(pipe.to) { zone.extend([pipe.from, pipe.to]) }
    }
  }

  zone
}

fn is_supplied(whole: Network, node: Size) -> Bool { supply.of_nodes(whole)[node] is :supplied }

test "taps keep their demand, their supply and their side of every valve" (sample: Sample) {
  before = network_of(sample.parts())
  for model in models_of(sample.parts()) {
    after = model.network
    expect after.tanks == before.tanks and after.devices == before.devices
    expect after.junctions().values().sum() == before.taps.sum(placed => placed.tap.liters_per_day)
    for at, placed in before.taps {
      moved_to = after.taps[at].node
      expect zone_of(before, placed.node).has(moved_to)
      expect is_supplied(after, moved_to) == is_supplied(before, placed.node)
      expect after.tanks.all(tank => tank.node != moved_to)
    }
  }
}

// Whether a junction is in the middle of a chain, with a neighbor that could take its taps.
fn is_removable(whole: Network, node: Size) -> Bool {
  ends = whole.pipes.filter(pipe => pipe.from == node or pipe.to == node)
  neighbors = Set.of(ends.map(pipe => if pipe.from == node { pipe.to } else { pipe.from }))
  has_taps = whole.taps.any(placed => placed.node == node)
  is_among_tanks = neighbors.all(other => whole.tanks.any(placed => placed.node == other))
  neighbors.size == 2
    and not (has_taps and is_among_tanks)
    and not whole.devices.any(link => link.from == node or link.to == node)
}

test "a limit is refused only when no chain is left to shorten" (sample: Sample) {
  parts = sample.parts()
  models = models_of(parts)
  smallest = models[models.size - 1].network
  expect smallest.junctions().all((node, _) => not is_removable(smallest, node))

  fewest = smallest.junctions().size
  for allowed in 0..fewest {
    expect model_of(parts, allowed) fails TooManyJunctions { fewest, allowed }
  }
}

test "a limit that trimming and combining meet changes nothing" (sample: Sample, spare: u8) {
  unlimited = model_of(sample.parts())
  expect model_of(sample.parts(), unlimited.network.junctions().size + spare) == unlimited
}

test "every old pipe is accounted for once" (sample: Sample) {
  old_ids = network_of(sample.parts()).pipes.map(pipe => pipe.stretches[0].line_id)
  for model in models_of(sample.parts()) {
    stretches =
      model.network.pipes.flat_map(pipe => pipe.stretches) + model.omitted.map(gone => gone.stretch)
    expect stretches.map(stretch => stretch.line_id).sorted() == old_ids.sorted()
  }
}

// When head loss is proportional to flow, a network is a circuit of resistors, and any node can be
// eliminated exactly by the star-mesh transform. This returns the conductances that are left
// between the nodes that are kept.
fn conductances(whole: Network, kept: [Size]) -> List<List<F64>> {
  count = whole.nodes.size
  var between = List.filled(count, List.filled(count, 0.0))
  for pipe in whole.pipes {
    if pipe.from == pipe.to { continue }
    conductance = (pipe.dimensions.diameter_mm / 50.0).powi(4) / pipe.dimensions.length_m
    between[pipe.from][pipe.to] += conductance
    between[pipe.to][pipe.from] += conductance
  }

  for node in 0..count {
    if kept.has(node) { continue }
    star = replace(edit between[node], List.filled(count, 0.0))
    for a in 0..count {
      between[a][node] = 0.0
      for b in 0..count {
        if a != b and star[a] > 0.0 { between[a][b] += star[a] * star[b] / star.sum() }
      }
    }
  }

  between
}

test "the model conducts water as the whole network does" (sample: Sample) {
  laminar = Formula {
    headloss: "D-W",
    flow_exponent: 1.0,
    diameter_exponent: 4.0,
    roughness_exponent: 0.0,
  }

  before = network_of(sample.parts())
  for model in models_of(sample.parts(), laminar) {
    after = model.network
    kept = after.junctions().keys() + after.tanks.map(placed => placed.node)
    expected = conductances(before, kept)
    for a, row in conductances(after, kept) {
      for b, conductance in row { expect (conductance - expected[a][b]).abs() < 1e-9 }
    }
  }
}

const peak = Peak { factor: 4.0, coefficient: 10.667 }

fn bounded(whole: Network, max_shift_m: F64, max_junctions: Size? = none) -> Model {
  gauge = Gauge(whole, hazen_williams, peak, max_shift_m)
  simplify(whole, hazen_williams, Goal { trim_m: 10.0, max_junctions }, gauge)
}

fn on_slope(parts: [Part], grounds_m: [F64]) -> Network {
  var whole = network_of(parts)
  for node, meters in grounds_m { whole.nodes[node].elevation_m = meters }
  whole
}

test "a spur is trimmed if its tap is level with its base, whatever is between" {
  parts: List<Part> = [
    :tank(0),
    :pipe(0, 1, 50),
    :tap(1, 9),
    :pipe(1, 2, 4),
    :pipe(2, 3, 4),
    :tap(3, 9),
  ]
  expect bounded(on_slope(parts, [0.0, 0.0, 3.0, 0.0]), 1.0).tap_nodes() == [1, 1]
  expect bounded(on_slope(parts, [0.0, 0.0, 0.0, 3.0]), 1.0).outline() == ["0-1 50", "1-3 8"]
}

test "passing over a trim doesn't let a long dead end go" {
  main: List<Part> = [:tank(0), :pipe(0, 1, 50), :tap(1, 9)]
  fork: List<Part> = [:pipe(1, 2, 6), :pipe(2, 3, each(1, 3)), :tap(3, 9), :pipe(2, 4, 8)]
  expect bounded(on_slope(main + fork, [0.0, 0.0, 3.0, 0.0]), 1.0).tap_nodes() == [1, 3]
}

test "a tap goes to its farther neighbor if the nearer would break the bound" {
  chain: List<Part> = [:tank(0), :pipe(0, 1, 20), :pipe(1, 2, 20), :pipe(2, 3, 90)]
  whole = on_slope(chain + [:tap(1, 9), :tap(2, 9), :tap(3, 9)], [0.0, 5.0])
  expect bounded(whole, 1.0, 2).tap_nodes() == [1, 3, 3]
  expect bounded(whole, 1.0, 1) fails TooManyJunctions { fewest: 2, allowed: 1 }
}

// This solves the model itself, and so doesn't share the gauge's shortcuts.
fn largest_shift(whole: Network, reduced: Network) -> F64 {
  mapped = pressure.at_taps(whole, hazen_williams, peak)
  readings = pressure.readings(mapped, pressure.at_taps(reduced, hazen_williams, peak))
  readings.filter_map(reading => reading?.shift_m().abs()).max() else 0.0
}

test "every model is within the bound, and the smallest has no harmless move left" (camp: Camp) {
  set_time_limit(120s)
  (whole, max_shift_m) = (camp.network(), each(0.01, 0.5, 6.0))
  var smallest = bounded(whole, max_shift_m).network
  for limit in reverse 0..smallest.junctions().size {
    expect largest_shift(whole, smallest) <= max_shift_m + 1e-6
    smallest = (bounded(whole, max_shift_m, limit) catch TooManyJunctions(refusal) {
      expect refusal.fewest == smallest.junctions().size
      break
    }).network
  }

  expect largest_shift(whole, smallest) <= max_shift_m + 1e-6
  for node, _ in smallest.junctions() {
    if not is_removable(smallest, node) { continue }
    for pipe in smallest.pipes.filter(pipe => pipe.from == node or pipe.to == node) {
      into = if pipe.from == node { pipe.to } else { pipe.from }
      if smallest.tanks.any(placed => placed.node == into) { continue }
      var moved = copy smallest
      for edit placed in moved.taps {
        if placed.node == node { placed.node = into }
      }

      expect largest_shift(whole, moved) > max_shift_m - 1e-4
    }
  }
}

// A tree of short pipes with up to three more, which close rings.
data Thicket {
  tree: [(SmallNode, Stride); 9],
  more_pipes: [(SmallNode, SmallNode, Stride)?; 3],
  taps: [SmallNode?; 3],
}

type Stride = Int where 1 <= it <= 9

fn Thicket.parts(self) -> List<Part> {
  var parts: List<Part> = [:tank(0)]
  for at, (parent, meters) in @tree { parts.push(:pipe(parent % (at + 1), at + 1, meters)) }
  for (from, to, meters) in @more_pipes.filter_map(pipe => pipe) {
    parts.push(:pipe(from, to, meters))
  }

  for node in @taps.filter_map(tap => tap) { parts.push(:tap(node, 9)) }
  parts
}

// How far the farthest node of a network is from what's left of it, by the shortest way.
fn farthest_trimmed(whole: Network, model: Model) -> F64 {
  var distances = List.filled(whole.nodes.size, F64.infinity())
  for placed in whole.tanks { distances[placed.node] = 0.0 }
  for pipe in whole.pipes {
    if model.omitted.any(gone => pipe.stretches.has(gone.stretch)) { continue }
    distances[pipe.from] = 0.0
    distances[pipe.to] = 0.0
  }

  for _ in whole.nodes {
    for pipe in whole.pipes {
      for (from, to) in [(pipe.from, pipe.to), (pipe.to, pipe.from)] {
        distances[to] = min(distances[to], distances[from] + pipe.dimensions.length_m)
      }
    }
  }

  distances.max() else 0.0
}

test "nothing is trimmed that's farther than --trim from what's left" (thicket: Thicket) {
  whole = on_slope(thicket.parts(), [0.0, 0.0, 3.0, 0.0, 3.0, 0.0, 0.0, 3.0])
  for model in models_of(thicket.parts()) + [bounded(whole, 1.0)] {
    expect farthest_trimmed(whole, model) <= 10.0
  }
}

test "a tip past a ring is measured by the shorter way round" {
  main: List<Part> = [:tank(0), :pipe(0, 1, 50), :tap(1, 9)]
  ring: List<Part> = [:pipe(1, 2, 3), :pipe(2, 3, 3), :pipe(3, 1, 8)]
  expect model_of(main + ring + [:pipe(2, 4, 7)]).outline() == ["0-1 50"]
  expect model_of(main + ring + [:pipe(2, 4, 8)]).outline() == ["0-1 50", "1-3 8"]
}
