// The things that are mapped as points and carried into the model unchanged.

pub data Tank { id: Text, elevation_m: F64, diameter_m: F64, height_m: F64, level_m: F64 }

pub type Liters = Int where it >= 0
pub data Tap { id: Text, liters_per_day: Liters }

// A valve or a pump: something that water has to pass through.
pub data Device { id: Text, mechanism: Mechanism, is_closed: Bool = false }
pub type Mechanism = valve(Valve) | pump(Pump)
pub data Valve { loss_coefficient: F64 = 0.0 }
pub data Pump { flow_lps: F64, head_m: F64, is_reversed: Bool = false }
