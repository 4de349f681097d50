import ./fixtures/drawings { at_cm }
import ./fixtures/repairs { findings_in, findings_of, joints_of }
import ./line_index { Spot }

test "what's left apart is reported once, so that it can be checked" {
  expect findings_in("pipe a -9,0 0,0 9,0; pipe b 0,-9 0,0 0,9") == "crossing_left_apart a b"
  expect findings_in("pipe a 0,9 0,0.6; tap t 0,0.6; pipe b -9,0 9,0") == "end_left_apart a b"
}

// The features of each junction that's reported as having no fitting.
fn bare_rows(sketch: Str) -> List<Text> {
  findings_of(sketch)
    .filter(found => found.outcome is :bare_junction)
    .map(found => found.features.join(" ").replace("pipe ", ""))
}

const three_ends = "pipe w -9,0 0,0; pipe e 0,0 9,0; pipe s 0,-9 0,0"

test "a junction of four or more ends is reported with all of its pipes" {
  expect findings_in(three_ends) == ""
  expect findings_in("{three_ends}; pipe n 0,0.5 0,9") == "ends_joined n w, bare_junction w e s n"
  expect bare_rows("{three_ends}; pipe ring 0,0 9,9 -9,9 0,0") == ["w e s ring"]
  expect bare_rows("{three_ends}; pipe n 0,0 0,9; pipe main -9,-9 9,9") == ["w e s n main"]
}

test "branches, crossings and tees that are apart aren't junctions of four ends" {
  sketch = each(
    "pipe main -9,0 9,0; pipe s 0,-9 0,0; pipe n 0,0 0,9",
    "{three_ends}; pipe n 1.1,0 1.1,9",
    "pipe w -9,0 0.5,0; pipe e 0.5,0 9,0; pipe s 0,-9 0,0.6; pipe n 0,0.6 0,9",
    "pipe w -9,0 0,0; pipe s 0,-9 0,0; pipe link 0,0 0.5,0; pipe e 0.5,0 9,0; pipe n 0.5,0 0.5,9",
  )
  expect bare_rows(sketch).is_empty()
}

test "only a fitting or a tank within reach of a junction confirms it" {
  junction = "{three_ends}; pipe n 0,0 0,9"
  kind = each("fitting", "tank")
  expect bare_rows("{junction}; {kind} p 0.7,0.7").is_empty()
  expect bare_rows("{junction}; {kind} p 1.1,0") == ["w e s n"]
  expect bare_rows("{junction}; {each("tap", "valve", "pump")} p 0.3,0") == ["w e s n"]
}

// Any two of these are within the snap distance of each other.
type Miss = Int where -35 <= it <= 35

test "four ends that meet roughly are reported once if they're joined" (misses: [(Miss, Miss); 4]) {
  [w, s, e, n] = misses.map(((x, y)) => at_cm(x, y)) else panic("four")
  sketch = "pipe w -20,0 {w}; pipe s 0,-20 {s}; pipe e {e} 20,0; pipe n {n} 0,20"
  joints = joints_of(sketch)
  starts = List.filled_by(4, line => Spot { line, station: 0.0 })
  are_all_joined = starts.all(start => joints.is_within(starts[0], start, 1e9))
  expect bare_rows(sketch) == if are_all_joined { ["w s e n"] } else { [] }
  expect bare_rows("{sketch}; {each("fitting", "tank")} p 0,0").is_empty()
}
