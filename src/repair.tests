import ./fixtures/blocks { Blocks, Corner, crossings }
import ./fixtures/drawings { survey_of }
import ./fixtures/repairs { findings_in, findings_of, joints_of }

// Whether the first line is connected to the last, by any route.
fn is_connected(sketch: Str) -> Bool {
  joints = joints_of(sketch)
  joints.is_within(
    Spot { line: 0, station: 0.0 },
    Spot { line: joints.marks.size - 1, station: 0.0 },
    1e9,
  )
}

test "ends are joined up to the snap distance, and only a gap is reported" {
  expect is_connected("pipe a 0,0 50,0; pipe b 50,0 90,0")
  expect findings_in("pipe a 0,0 50,0; pipe b 50,0 90,0") == ""
  expect findings_in("pipe a 0,0 50,0; pipe b 51,0 90,0") == "ends_joined a b"
  expect not is_connected("pipe a 0,0 50,0; pipe b 51.01,0 90,0")
}

test "a branch is joined whether it falls short, touches or overshoots" {
  expect findings_in("pipe a 0,0 90,0; pipe b 40,30 40,{each("0.6", "0", "-0.6")}")
    == "branch_joined b a"
}

test "ends that have slid past each other are joined once, end to end" {
  other = each("49.7,0 90,0", "49.8,0.2 90,0", "49.8,-0.2 49.8,40")
  expect findings_of("pipe a 0,0 50,0; pipe b {other}").map(found => found.outcome)
    == [:ends_joined]
}

test "a line can be joined to itself" {
  expect findings_in("pipe a 0,0 20,0 20,20 0,20 0,0.5") == "ends_joined a a"
  expect findings_in("pipe a 0,0 20,0 20,20 10,20 10,0.5") == "branch_joined a a"
}

test "four ends that all miss become one joint" {
  expect is_connected(
    "pipe a -9,0 -0.3,0.2; pipe b 0,9 -0.2,0.3; pipe c 9,0 0.3,-0.2; pipe d 0,-9 0.2,-0.3"
  )
}

test "pieces shorter than the snap distance aren't short-circuited" {
  expect findings_in("pipe a 0,0 9,0; pipe b 9,0 9.3,0; pipe c 9.3,0 9.6,0") == ""
  expect findings_in("pipe a 0,0 9,0; pipe b 5,0 5,0.4") == "branch_joined b a"
}

test "lines that merely cross aren't joined, even at a shared vertex" {
  expect not is_connected("pipe a -9,0 9,0; pipe b 0,-9 0,9")
  expect not is_connected("pipe a -9,0 0,0 9,0; pipe b 0,-9 0,0 0,9")
}

test "nothing but a fitting joins a crossing" {
  third = each(
    "pipe c 0,0 9,9",
    "pipe c 0.1,0.3 9,9; pipe d -0.3,-0.1 -9,-9",
    "tap c 0,0",
    "tank c 0,0",
    "valve c 0,0",
  )
  expect not is_connected("pipe a -9,0 9,0; {third}; pipe b 0,-9 0,9")
}

test "a pipe that's drawn in two pieces isn't joined to one that it passes" {
  expect not is_connected("pipe a -9,0 0.3,0; pipe b 0.3,0 9,0; pipe c 0,-9 0,9")
}

test "two branches that are drawn from the same spot on a main are both joined" {
  expect is_connected("pipe a -9,0 0,0; pipe b 0,0 9,0; pipe main 0,-9 0,9")
  expect is_connected("pipe main 0,-9 0,9; pipe a -9,0 0,0; pipe b 0,0 9,0")
}

test "a pipe that ends at its tap isn't joined to one that runs by" {
  expect not is_connected("pipe a 0,9 0,0.6; tap t 0,0.6; pipe b -9,0 9,0")
  expect is_connected("pipe a 0,9 0,0.6; tap t 0,0; pipe b -9,0 9,0")
}

test "a fitting joins a crossing that's within its reach" {
  crossing = "pipe a -9,0 9,0; pipe b 0,-9 0,9"
  expect findings_in("{crossing}; fitting f 0.4,0.2") == "joined_at_point a b fitting f"
  expect not is_connected("{crossing}; fitting f 1.5,0")
  expect findings_in("pipe a -9,0 9,0 0,9 0,-9; fitting f 0,0") == "joined_at_point a a fitting f"
}

test "a tank or a valve bridges ends that stop short of it on both sides" {
  ends = "pipe a -9,0 -0.8,0; pipe b 0.9,0 9,0"
  expect not is_connected(ends)
  expect is_connected("{ends}; {each("tank", "valve", "pump", "fitting")} p 0,0")
}

test "a point that's on no pipe is reported" {
  kind = each("tap", "tank", "fitting")
  expect findings_in("pipe a 0,0 9,0; {kind} p 5,2") == "stray_point {kind} p"
}

test "a valve beside the tap at a pipe's end doesn't join it to a line that it crosses" {
  standpipe = "pipe a 0,20 0,-0.6; valve v 0,-0.6; tap t 0,-0.7"
  expect not is_connected("{standpipe}; pipe main -20,0 20,0")
}

test "two pipes that are each drawn in two pieces aren't joined where they cross" {
  east_west = "pipe a1 -20,0 0.5,0; pipe a2 {each("0.5", "0.52")},0 20,0"
  expect not is_connected("{east_west}; pipe b1 0,-20 0,0.6; pipe b2 0,0.6 0,20")
}

test "pieces that overlap about a centimeter apart leave no stub to join a line that they pass" {
  pieces = each(
    "pipe b1 0,-20 0,0.6; pipe b2 0.011,0.5 -0.3,20",
    "pipe b1 -9,9 -2,0.41 0.4,0.41; pipe b2 0.39,0.42 3,0.41 0,20",
  )
  expect not is_connected("pipe a -20,0 20,0; {pieces}")
}

test "exactly drawn loops are joined just where they meet, however they're drawn" (blocks: Blocks) {
  lines = blocks.lines()
  if lines.is_empty() { return }
  survey = survey_of(blocks.sketch())
  var joints = repair(survey, each(0.5, 1.0, 3.0)).chart.joints

  var joint_at = Map<Corner, Size>()
  for line, corners in lines {
    for at, corner in corners {
      joint = joints.mark(Spot { line, station: survey.lines[line].shape.stations[at] }).joint
      expect joint_at.get_or_insert(corner, joint) == joint
    }
  }

  // A fitting may also join a line that's only within its reach.
  if crossings(lines).is_empty() { expect Set.of(joint_at.values()).size == joint_at.size }
}

test "pieces that overlap exactly are joined once, and make no loop" (
  overlap: Overlap,
  is_first: Bool,
) {
  a = each("pipe a -20,0 {overlap}e-2,0", "pipe a {overlap}e-2,0 -20,0")
  b = each("pipe b 0,0 20,0", "pipe b 20,0 0.01,0 0,0", "pipe b 0,0 20,0.05")
  joints = joints_of(if is_first { "{a}; {b}" } else { "{b}; {a}" })
  expect joints.all.count(joint => joint.spot_count() > 1) == 1
}

type Overlap = Int where 0 <= it <= 199  // In centimeters.

test "a gap stays open if the pipes lead round it within four snap distances" {
  expect findings_in("pipe main -9,0 9,0; pipe by 0,0 0,0.8 1,0.8 1,0.1") == "branch_joined by main"
}

test "a branch that overshoots a fitting is joined once, by its end" {
  tip = each("0,20 0,-0.5", "-20,20 0.8,-0.8")
  expect findings_in("pipe a -9,0 9,0; pipe b {tip}; fitting f 0,0") == "branch_joined b a"
}

test "a fitting joins its crossing before any point closes a gap beside it" {
  points = each("tank k 0.5,0.7; fitting f 0,0", "fitting f 0,0; tank k 0.5,0.7")
  expect findings_in("pipe a -9,0 1.2,0; pipe b 0,-9 0,9; {points}")
    == "joined_at_point a b fitting f"
  expect findings_in("pipe a -9,0 1.2,0; pipe b 0,-9 0,9; tank k 0.5,0.7")
    == "joined_at_point b a tank k"
}

test "two lines that end on each other make a loop, unless they overlap" {
  expect findings_in("pipe a -9,0 0.8,0; pipe b 0,0 0.4,0.5 0.8,0 9,0")
    == "branch_joined a b, branch_joined b a"
  expect findings_in("pipe a -9,0 0.3,0 0.3,0.3; pipe b 0,0 0.3,0 0.3,9") == "ends_joined a b"
}

test "a line that doubles back along itself makes no loop" {
  expect findings_in("pipe a -9,0 0,0 -{each("0.015", "0.5", "1.5")},0") == ""
}

test "a small loop is closed where two of its pieces overlap" {
  sketch = "pipe main -9,0 9,0; pipe a 0,0 0,0.8 0.6,0.8; pipe b 0.4,0.8 1,0.8 1,0"
  expect findings_in(sketch) == "branch_joined a main, branch_joined b main, ends_joined a b"
}

test "an end that's drawn on a crossing with no fitting joins only the first line" {
  expect findings_in("pipe a -9,0 9,0; pipe b 0,-9 0,9; pipe c 0,0 9,9")
    == "branch_joined c a, end_left_apart c b, crossing_left_apart a b, crossing_left_apart b c"
}
