// Follows the taps' pressures through simplifying, and allows only the steps that keep them all
// within a bound.
//
// Combining pipes changes no head, and nor does dropping ones that carry nothing. So a model has
// the heads of the full network with its taps moved, and only the taps have to be followed.
import ./circuit { Circuit, Peak }
import ./equipment { Liters }
import ./flows { Estimate, Solver }
import ./network { Network }
import ./pressure
import ./resistance { Formula }

pub type Gauge { solver: Solver, estimate: Estimate, peak: Peak, bound: Bound }

data Bound {
  max_shift_m: F64,
  grounds_m: List<F64>,
  spans: Map<Size, Span>,  // For each node that has supplied taps now.
}

// The lowest and the highest pressure that some taps had before simplifying.
data Span { low_m: F64, high_m: F64 }

pub fn Gauge.new(full: Network, formula: Formula, peak: Peak, max_shift_m: F64) -> Gauge {
  var solver = Solver(Circuit.of(full, formula, peak))
  estimate = solver.solve()
  var spans = Map<Size, Span>()
  for tap, mapped in pressure.from_heads(full, estimate.heads) {
    if mapped is some(meters) {
      spans[full.taps[tap].node] = Span { low_m: meters, high_m: meters }
    }
  }

  // The finished model is solved afresh and checked, so this leaves room for that answer's error.
  bound = Bound {
    max_shift_m: max_shift_m + pressure.shift_tolerance_m / 2.0 - 3.0 * estimate.error_m(),
    grounds_m: full.nodes.map(pressure.ground_m),
    spans,
  }

  Gauge { solver, estimate, peak, bound }
}

// Moves the taps at a dead end's tip to its base, if that's allowed, and says whether it was. The
// same water passes the base as before, so no head changes.
pub fn Gauge.try_trim(edit self, node: Size, into: Size) -> Bool {
  span = @bound.spans.get(node) else return true
  @solver.refine(
    edit @estimate,
    estimate => is_clear(@bound.room_at(estimate, into, span), estimate),
  )
  is_allowed = is_surely_kept(@bound.room_at(@estimate, into, span), @estimate)
  if is_allowed { @bound.merge(node, into) }
  is_allowed
}

// The same for the taps at a node along a chain, which draw these liters. Any head may change.
pub fn Gauge.try_move(edit self, node: Size, into: Size, liters_per_day: Liters) -> Bool {
  span = @bound.spans.get(node) else return true
  move = @solver.plan_move(@estimate, @peak.flow_of(liters_per_day), node, into)

  // Most harmful moves can be told from their own taps, without a look at the whole network.
  if @bound.room_at(@estimate, into, span) < -(@estimate.error_m() + move.reach_m) { return false }

  var trial = copy @estimate
  @solver.make_move(edit trial, move)
  @solver.refine(
    edit trial,
    estimate => is_clear(@bound.room_after(estimate, node, into), estimate),
  )
  if not is_surely_kept(@bound.room_after(trial, node, into), trial) { return false }
  @estimate = trial
  @bound.merge(node, into)
  true
}

fn is_surely_kept(room_m: F64, estimate: Estimate) -> Bool {
  estimate.is_usable() and room_m >= estimate.error_m()
}

// Whether a better estimate couldn't change the verdict. Most steps need only a rough one.
fn is_clear(room_m: F64, estimate: Estimate) -> Bool {
  is_surely_kept(room_m, estimate) or room_m < -estimate.error_m()
}

// How far these taps would be from breaking the bound at a node. It's negative if they'd break it.
fn Bound.room_at(self, estimate: Estimate, node: Size, span: Span) -> F64 {
  model_m = estimate.heads[node] - @grounds_m[node]
  @max_shift_m - max(model_m - span.low_m, span.high_m - model_m)
}

// The least room that any tap would have after a move.
fn Bound.room_after(self, estimate: Estimate, moved: Size, into: Size) -> F64 {
  var room_m = F64.infinity()
  for node, span in @spans {
    room_m = min(room_m, @room_at(estimate, if node == moved { into } else { node }, span))
  }

  room_m
}

fn Bound.merge(edit self, node: Size, into: Size) {
  moved = @spans.swap_remove(node) else panic("the node has taps")
  edit span = @spans.get_or_insert(into, moved)
  span = Span { low_m: min(span.low_m, moved.low_m), high_m: max(span.high_m, moved.high_m) }
}
