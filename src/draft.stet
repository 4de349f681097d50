// Chooses the model to write, and works out its pressures if they're asked for.
import ./circuit { Peak }
import ./epanet { Places }
import ./flows { Unsolved }
import ./gauge { Gauge }
import ./network { Network }
import ./pressure { Reading }
import ./resistance { Formula }
import ./simplify { Goal, Model, simplify }

pub data Study { peak: Peak, max_shift_m: F64? = none }
pub data Draft { model: Model, places: Places = Places {}, readings: List<Reading?>? = none }

// Past this, a float has no more digits to give.
const max_extra_places = 15

pub fn draft(full: Network, formula: Formula, goal: Goal, study: Study?) -> Draft {
  given = study else return Draft { model: simplify(full, formula, goal) }
  if given.max_shift_m is some(bound) { return within(full, formula, goal, given.peak, bound) }
  measured(full, simplify(full, formula, goal), Places {}, formula, given.peak)
}

fn within(full: Network, formula: Formula, goal: Goal, peak: Peak, max_shift_m: F64) -> Draft {
  // The usual model is no use if it's too large, or so far off that its flows can't be solved.
  usual: Draft? = measured(full, simplify(full, formula, goal), Places {}, formula, peak) catch _ {
    none
  }

  if usual is some(found) and found.is_within(max_shift_m) { return found }

  // The gauge goes by exact numbers, and rounding them can shift a pressure a little further.
  model = simplify(full, formula, goal, Gauge(full, formula, peak, max_shift_m))
  for extra in 0..=max_extra_places by 3 {
    found = measured(full, model, Places.with_extra(extra), formula, peak) catch _ { continue }
    if found.is_within(max_shift_m) { return found }
  }

  fail Unsolved {}
}

fn measured(
  full: Network,
  take model: Model,
  places: Places,
  formula: Formula,
  peak: Peak,
) -> Draft {
  readings = pressure.readings(
    pressure.at_taps(full, formula, peak),
    pressure.at_taps(epanet.as_written(model.network, places), formula, peak),
  )

  Draft { model, places, readings }
}

fn Draft.is_within(self, max_shift_m: F64) -> Bool {
  @readings is some(readings) and pressure.are_within(readings, max_shift_m)
}
