import ./fixtures/networks { Camp, hazen_williams, network_of }
import ./simplify { TooManyJunctions }

const peak = Peak { factor: 20.0, coefficient: 10.667 }

fn drafted(full: Network, max_shift_m: F64?, max_junctions: Size? = none) -> Draft {
  draft(full, hazen_williams, Goal { trim_m: 10.0, max_junctions }, Study { peak, max_shift_m })
}

fn Draft.largest_shift(self) -> F64 {
  readings = @readings else panic("pressures were asked for")
  readings.filter_map(reading => reading?.shift_m().abs()).max() else 0.0
}

test "the bound is kept, refuses nothing alone, and changes no model that meets it" (camp: Camp) {
  set_time_limit(120s)
  (full, max_shift_m) = (camp.network(), each(0.01, 2.0))
  var fewest: Size = 0
  _ = drafted(full, max_shift_m, 0) catch TooManyJunctions(refusal) { fewest = refusal.fewest }

  limits: List<Size?> = [none, fewest, fewest + 1]
  for limit in limits {
    bounded = drafted(full, max_shift_m, limit)
    expect bounded.largest_shift() <= max_shift_m + 1e-6
    usual = drafted(full, none, limit) catch TooManyJunctions(_) { continue }
    if usual.largest_shift() <= max_shift_m { expect bounded == usual }
  }
}

test "more places are written only if rounding would break the bound" {
  var full = network_of([:tank(0), :pipe(0, 1, 1), :tap(1, 60_000)])
  full.pipes[0].dimensions.length_m = 1.0004
  full.pipes[0].dimensions.diameter_mm = 20.0
  expect drafted(full, none).largest_shift().to_fixed(2) == "0.03"
  expect drafted(full, 0.04).places == Places {}
  expect drafted(full, 0.01).places == Places.with_extra(3)
}
