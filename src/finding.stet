// The rows of repairs.csv, which several stages add to.
import vectors { Vec2 }
import ./survey { Point }

pub table Outcome     | text: Str {
  ends_joined         | "ends joined"
  branch_joined       | "branch joined"
  joined_at_point     | "joined at a mapped point"
  bare_junction       | "joined with no fitting"
  end_left_apart      | "nearby end not joined"
  crossing_left_apart | "crossing not joined"
  stray_point         | "no pipe within reach"
  idle_device         | "shuts off nothing"
  tankless            | "cut off from every tank"
}

// Something that an engineer may want to check against the ground.
pub data Finding { outcome: Outcome, position: Vec2<F64>, features: List<Text>, gap_m: F64? }

pub fn Finding.at_point(outcome: Outcome, point: Point) -> Finding {
  Finding { outcome, position: point.position, features: [point.label()], gap_m: none }
}
