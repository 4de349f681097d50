const hazen_williams: [u8] = embed "../formulas/hazen-williams.json"
const chezy_manning: [u8] = embed "../formulas/chezy-manning.json"

data Sample { length: u16, diameter: u8, roughness: u8 }

fn Sample.dimensions(self) -> Dimensions {
  Dimensions {
    length_m: 0.01 + F64(@length) / 10.0,
    diameter_mm: 10.0 + F64(@diameter),
    roughness: 60.0 + F64(@roughness),
  }
}

// The textbook Hazen-Williams formula, in meters and cubic meters a second.
fn head_loss(pipe: Dimensions, flow: F64) -> F64 {
  10.67 * pipe.length_m * (flow / pipe.roughness).pow(1.852)
    / (pipe.diameter_mm / 1000.0).pow(4.871)
}

fn flow_at(pipe: Dimensions, head: F64) -> F64 { (head / head_loss(pipe, 1.0)).pow(1.0 / 1.852) }

test "a chain's equivalent loses the same head" (first: Sample, second: Sample) {
  (a, b) = (first.dimensions(), second.dimensions())
  both = read_formula(hazen_williams).in_series(a, b)
  expect (head_loss(both, 0.002) / (head_loss(a, 0.002) + head_loss(b, 0.002))).is_near(1.0, 1e-9)
  expect both.length_m == a.length_m + b.length_m
}

test "a parallel run's equivalent carries the same flow" (first: Sample, second: Sample) {
  (a, b) = (first.dimensions(), second.dimensions())
  both = read_formula(hazen_williams).in_parallel(a, b)
  expect (flow_at(both, 3.0) / (flow_at(a, 3.0) + flow_at(b, 3.0))).is_near(1.0, 1e-9)
}

test "the supplied formula decides the diameter" {
  pipe = Dimensions { length_m: 50.0, diameter_mm: 100.0, roughness: 1.0 }
  expect read_formula(hazen_williams).in_parallel(pipe, pipe).diameter_mm.to_fixed(2) == "130.15"
  expect read_formula(chezy_manning).in_parallel(pipe, pipe).diameter_mm.to_fixed(2) == "129.69"
}

test "a formula that makes no sense is refused" {
  expect read_formula(`{"headloss": "guess"}`) fails json.Error { path: "headloss", .. }
  expect read_formula(`{"headloss": "H-W", "flow_exponent": 0}`) fails json.Error {
    path: "flow_exponent",
    ..,
  }
}

test "the shipped formulas have their coefficients" {
  expect read_coefficient(hazen_williams) == 10.667 and read_coefficient(chezy_manning) == 10.29
}
