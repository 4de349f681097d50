// Chooses the model to write, and works out its pressures if they're asked for.
import ./circuit { Peak }
import ./epanet { Places }
import ./flows { Unsolved }
import ./gauge { Gauge }
import ./network { Network }
import ./pressure { Reading }
import ./resistance { Formula }
import ./rules
import ./simplify { Goal, Model, simplify }

pub data Study { peak: Peak, max_shift_m: F64? = none }
pub data Draft { model: Model, places: Places = Places {}, readings: List<Reading?>? = none }

// Past this, a float has no more digits to give.
const max_extra_places = 15

pub fn draft(full: Network, formula: Formula, goal: Goal, study: Study?) -> Draft {
  claim if succeeds { is_simplified(full, result.model.network) }
  claim if succeeds { result.model.leaves_out(full, goal) }
  claim if succeeds and goal.max_junctions is some(limit) {
    result.model.network.junctions().size <= limit
  }

  claim if full.junctions() returns mapped {
    succeeds
      or (goal.max_junctions is some(limit) and mapped.size > limit)
      or (study is not none and fails Unsolved)
  }

  // Pressures are those of the full network, and of the model as it's written.
  claim if succeeds and study is some(given) {
    result.readings is some(readings)
      and identical(
        readings,
        readings_of(full, result.model.network, result.places, formula, given.peak),
      )
  }

  claim if succeeds and study?.max_shift_m is some(bound) {
    result.readings is some(readings) and keeps_bound(readings, bound)
  }

  // Asking for pressures changes nothing in the model, and nor does a bound that it meets.
  claim if succeeds and study?.max_shift_m is none {
    identical(result.model, simplify(full, formula, goal)) and result.places == Places {}
  }

  claim if study is some(given)
      and given.max_shift_m is some(bound)
      and simplify(full, formula, goal) returns usual {
    if readings_of(full, usual.network, Places {}, formula, given.peak) returns readings
        and keeps_bound(readings, bound) {
      succeeds and identical(result.model, usual) and result.places == Places {}
    }
  }

  given = study else return Draft { model: simplify(full, formula, goal) }
  if given.max_shift_m is some(bound) { return within(full, formula, goal, given.peak, bound) }
  measured(full, simplify(full, formula, goal), Places {}, formula, given.peak)
}

pub spec fn is_simplified(full: Network, reduced: Network) -> Bool {
  rules.has_same_equipment(full, reduced)
    and rules.taps_pass_no_device(full, reduced)
    and rules.taps_keep_their_supply(full, reduced)
    and rules.joins_nothing_new(full, reduced)
}

// No pressure has risen or fallen by more than the bound, to a thousandth of a millimeter.
pub spec fn keeps_bound(readings: [Reading?], max_shift_m: F64) -> Bool {
  every reading in readings {
    if reading is some(tap) { (tap.model_m - tap.mapped_m).abs() <= max_shift_m + 0.000001 }
  }
}

fn within(full: Network, formula: Formula, goal: Goal, peak: Peak, max_shift_m: F64) -> Draft {
  // The usual model is no use if it's too large, or so far off that its flows can't be solved.
  usual: Draft? = measured(full, simplify(full, formula, goal), Places {}, formula, peak) catch _ {
    none
  }

  if usual is some(found) and found.is_within(max_shift_m) { return found }

  // The gauge goes by exact numbers, and rounding them can shift a pressure a little further.
  model = simplify(full, formula, goal, Gauge(full, formula, peak, max_shift_m))
  for extra in 0..=max_extra_places by 3 {
    found = measured(full, model, Places.with_extra(extra), formula, peak) catch _ { continue }
    if found.is_within(max_shift_m) { return found }
  }

  fail Unsolved {}
}

fn measured(
  full: Network,
  take model: Model,
  places: Places,
  formula: Formula,
  peak: Peak,
) -> Draft {
  readings = readings_of(full, model.network, places, formula, peak)
  Draft { model, places, readings }
}

pub fn readings_of(
  full: Network,
  reduced: Network,
  places: Places,
  formula: Formula,
  peak: Peak,
) -> List<Reading?> {
  pressure.readings(
    pressure.at_taps(full, formula, peak),
    pressure.at_taps(epanet.as_written(reduced, places), formula, peak),
  )
}

fn Draft.is_within(self, max_shift_m: F64) -> Bool {
  @readings is some(readings) and pressure.are_within(readings, max_shift_m)
}
