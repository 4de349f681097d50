// The taps' pressures at peak, before simplifying and after.
import ./circuit { Circuit, Peak }
import ./flows { Solver }
import ./network { Network, Node }
import ./resistance { Formula }
import ./rules
import ./supply

// Pressures are worked out a little inexactly, so a shift that equals its bound may seem larger.
pub const shift_tolerance_m = 1e-6

// A supplied tap's pressures.
pub data Reading { mapped_m: F64, model_m: F64 }

pub fn Reading.shift_m(self) -> F64 { @model_m - @mapped_m }

// Each tap's pressure, or none if it has no supply.
pub fn at_taps(network: Network, formula: Formula, peak: Peak) -> List<F64?> {
  from_heads(network, Solver(Circuit.of(network, formula, peak)).solve().heads)
}

pub fn from_heads(network: Network, heads: [F64]) -> List<F64?> {
  claim result.size == network.taps.size
  claim every tap, placed in network.taps {
    (result[tap] is not none) == rules.has_source(network, placed.node)
  }

  supplies = supply.of_nodes(network)
  network.taps.map(placed => {
    if supplies[placed.node] is not :supplied { return none }
    some(heads[placed.node] - ground_m(network.nodes[placed.node]))
  })
}

// An unknown elevation counts as 0, as it does in model.inp.
pub fn ground_m(node: Node) -> F64 { node.elevation_m else 0.0 }

pub fn readings(mapped: [F64?], model: [F64?]) -> List<Reading?> {
  // Every tap that had a pressure is compared.
  claim result.size == mapped.size
  claim every tap, reading in result {
    if reading is some(found) {
      identical(mapped[tap], some(found.mapped_m)) and identical(model[tap], some(found.model_m))
    } else {
      mapped[tap] is none
    }
  }

  List.filled_by(mapped.size, tap => {
    mapped_m = try mapped[tap]
    some(Reading { mapped_m, model_m: model[tap] else panic("a tap keeps its supply") })
  })
}

pub fn are_within(readings: [Reading?], max_shift_m: F64) -> Bool {
  readings.all(reading => {
    if reading is some(found) {
      found.shift_m().abs() <= max_shift_m + shift_tolerance_m
    } else {
      true
    }
  })
}
