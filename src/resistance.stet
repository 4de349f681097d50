// The supplied resistance formula, and the one pipe that behaves like two under it.
import json
import ./fields

// All that decides how much head a pipe loses.
pub data Dimensions { length_m: F64, diameter_mm: F64, roughness: F64 }

// Head loss is proportional to
//
//     length * flow^flow_exponent * roughness^roughness_exponent / diameter^diameter_exponent
//
// The constant factor and the units cancel out when pipes are compared, so only pressures need
// them.
pub data Formula {
  headloss: Text,  // The simulator's name for the formula.
  flow_exponent: F64,
  diameter_exponent: F64,
  roughness_exponent: F64,
}

// The ranges are far wider than any real formula needs, and keep every resistance finite.
pub fn read_formula(source: [u8]) -> Formula {
  document = json.parse(source)
  headloss = document.at("headloss").text()
  if headloss is not "H-W" | "D-W" | "C-M" {
    fail document.at("headloss").error("must be H-W, D-W or C-M")
  }

  Formula {
    headloss,
    flow_exponent: fields.number(document.at("flow_exponent"), 1.0, 3.0),
    diameter_exponent: fields.number(document.at("diameter_exponent"), 2.0, 8.0),
    roughness_exponent: fields.number(document.at("roughness_exponent"), -3.0, 3.0),
  }
}

// The factor that turns the formula into meters of head.
pub fn read_coefficient(source: [u8]) -> F64 {
  document = json.parse(source)
  node = document.at("coefficient")
  if not node.has_value() { fail node.error("is needed for --peak") }
  coefficient = node.float()
  if coefficient <= 0.0 { fail node.error("must be more than 0") }
  coefficient
}

// What the formula gives for a flow of 1, with the length and the diameter in meters.
pub fn Formula.at_unit_flow(self, pipe: Dimensions) -> F64 {
  @resistance(pipe) * F64(1000).pow(@diameter_exponent)
}

// The same flow passes through both pipes, so their head losses add up.
pub fn Formula.in_series(self, a: Dimensions, b: Dimensions) -> Dimensions {
  whole = Dimensions { ..longer(a, b), length_m: a.length_m + b.length_m }
  @resized(whole, @resistance(a) + @resistance(b))
}

// Both pipes lose the same head, so their flows add up.
pub fn Formula.in_parallel(self, a: Dimensions, b: Dimensions) -> Dimensions {
  flow = @flow_at_unit_head(a) + @flow_at_unit_head(b)
  @resized(longer(a, b), flow.pow(-@flow_exponent))
}

fn longer(a: Dimensions, b: Dimensions) -> Dimensions {
  if b.length_m > a.length_m { b } else { a }
}

fn Formula.resistance(self, pipe: Dimensions) -> F64 {
  pipe.length_m * pipe.roughness.pow(@roughness_exponent) / pipe.diameter_mm.pow(@diameter_exponent)
}

fn Formula.flow_at_unit_head(self, pipe: Dimensions) -> F64 {
  @resistance(pipe).pow(-1.0 / @flow_exponent)
}

// Returns the pipe with the diameter that gives it this resistance.
fn Formula.resized(self, pipe: Dimensions, resistance: F64) -> Dimensions {
  scale = (@resistance(pipe) / resistance).pow(1.0 / @diameter_exponent)
  Dimensions { ..pipe, diameter_mm: pipe.diameter_mm * scale }
}
