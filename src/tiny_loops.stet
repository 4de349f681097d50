// Says whether two spots still need joining. If the pipes already lead from one to the other by a
// short way, joining them makes a tiny loop, which could bypass a valve. So that's done only where
// the mapper drew the loop exactly.
import ./chart { Chart }
import ./line_index { Spot }
import ./polyline { touching_m }

// An end that's `gap_m` from a line is left if there's any short way to it. One that's drawn on the
// line is left only if the way is along an overlap, which is one pipe and not a loop.
pub fn end_needs_joining(chart: Chart, end: Spot, target: Spot, gap_m: F64) -> Bool {
  if gap_m > touching_m { return not chart.has_short_way(end, target) }
  not has_short_way_along_overlaps(chart, end, target)
}

// Two lines that cross right under a fitting are joined however small a loop that makes. But it's
// no drawn loop if they overlap, or if it takes a closed gap, as where a branch overshoots.
pub fn crossing_needs_joining(chart: Chart, a: Spot, b: Spot) -> Bool {
  if has_short_way_along_overlaps(chart, a, b) { return false }
  not chart.has_short_way(a, b) or has_short_way_without_gaps(chart, a, b)
}

// Whether a line is drawn over, all the way from a spot to a station. A part that's too short to
// tell counts as drawn over.
pub fn is_overlapped(chart: Chart, from: Spot, to: F64) -> Bool {
  shape = chart.shape(from.line)
  shape.straight_parts(min(from.station, to), max(from.station, to)).all(((start, end)) => {
    end - start <= 2.0 * touching_m
      or chart.index.passes_near(shape.position_at((start + end) / 2.0), touching_m).size > 1
  })
}

// Two spots that are at one joint have such a way too, of no length.
fn has_short_way_along_overlaps(chart: Chart, a: Spot, b: Spot) -> Bool {
  chart.joints.has_route(a, b, chart.detour_m(), (from, to) => is_overlapped(chart, from, to))
}

// The way passes only joints whose lines were drawn touching.
fn has_short_way_without_gaps(chart: Chart, a: Spot, b: Spot) -> Bool {
  chart.joints.has_route(a, b, chart.detour_m(), (from, _) => {
    chart.joints.at(from).spots().all(spot => chart.gap(from, spot) <= touching_m)
  })
}
