import ./fixtures/drawings { at_cm, meters, survey_of }
import ./supply
import ./survey { InvalidMap }

fn network_from(sketch: Str) -> Network { assemble(survey_of(sketch), 1.0).network }

// The taps that have water when this device is closed.
fn supplied_taps(sketch: Str, closed: Str = "") -> Text {
  var built = network_from(sketch)
  for edit link in built.devices { link.device.is_closed = link.device.id == closed }
  supplies = supply.of_nodes(built)
  built.taps
    .filter(placed => supplies[placed.node] is :supplied)
    .map(placed => placed.tap.id)
    .join(" ")
}

test "a line is split at branches and taps" {
  built = network_from("pipe a 0,0 90,0; pipe b 30,0.5 30,20.5; tap t 70,0.2")
  expect built.pipes
      .flat_map(pipe => pipe.stretches)
      .map(part => "{part.line_id} {part.from_m}-{part.to_m}")
    == ["a 0-30", "a 30-70", "a 70-90", "b 0-20"]
}

test "a valve just past a tee shuts off only its branch" {
  sketch = "tank k 0,0; pipe a 0,0 20,0; pipe b 10,{each("0", "0.3", "0.5")} 10,9; valve v 10,0.3; "
    + "tap tee 10,0; tap far 20,0; tap near 10,0.6"
  expect supplied_taps(sketch) == "tee far near"
  expect supplied_taps(sketch, closed: "v") == "tee far"
}

type Jitter = Int where -30 <= it <= 30

fn has_touching_lines(survey: Survey) -> Bool {
  index = survey.index()
  vertices = survey.lines.flat_map(line => line.shape.positions)
  vertices.any(vertex => index.passes_near(vertex, 0.01).size > 1)
}

test "however two ends miss at a valve, it shuts off what's beyond" (
  a: (Jitter, Jitter),
  b: (Jitter, Jitter),
  valve: (Jitter, Jitter),
  is_corner: Bool,
) {
  far = if is_corner { "0,20" } else { "20,0" }
  sketch = "tank k -20,0; pipe a -20,0 {at_cm(a.0, a.1)}; pipe b {at_cm(b.0, b.1)} {far}; "
    + "valve v {at_cm(valve.0, valve.1)}; tap t {far}"
  with_valve_open = supplied_taps(sketch) catch _ {
    // An end that's drawn on the other pipe's side makes a tee, where the valve may be unclear.
    expect has_touching_lines(survey_of(sketch))
    return
  }

  expect with_valve_open == "t"
  expect supplied_taps(sketch, closed: "v") == ""
}

test "devices at one place are in series, at either end of a line or in the middle" {
  x = each(0, 5, 9)
  sketch = "tank k 0,0; pipe a 0,0 9,0; pump p {x},0; valve v {x},0; tap t 9,0"
  expect supplied_taps(sketch) == "t"
  expect supplied_taps(sketch, closed: each("p", "v")) == ""
  expect supplied_taps(sketch.replace("pump", "reversed_pump")) == ""
}

test "a tank never shares its node" {
  sketch = "pipe a 0,0 9,0; tank j 0,0; tank k 0,0; tank l 9,0; tap t 9,0"
  built = network_from(sketch)
  expect Set.of(built.tanks.map(placed => placed.node) + [built.taps[0].node]).size == 4
  expect supplied_taps(sketch) == "t"
}

test "taps and tanks that are far from any pipe are kept, but valves and pumps are refused" {
  sketch = "pipe a 0,0 9,0; tank k 0,5; fitting f 5,5; tap t 9,5"
  built = network_from(sketch)
  expect (built.tanks.size, built.taps.size) == (1, 1)
  expect network_from("{sketch}; valve v 3,5; pump p 6,5") fails InvalidMap {
    problems: [
      "valve v has no pipe within reach. Move it, or raise --snap",
      "pump p has no pipe within reach. Move it, or raise --snap",
    ],
  }
}

type Clearance = Int where 30 <= it <= 95
type Nudge = Int where 0 <= it <= 10

test "no water passes between a main and a pipe that ends at its own tap or tank" (
  clearance: Clearance,
  does_cross: Bool,
  outlet_past_end: Nudge,
  device_before_outlet: Nudge,
) {
  end = if does_cross { -clearance } else { clearance }
  outlet = end - outlet_past_end
  (outlet_kind, main_kind) = each(("tap", "tank"), ("tank", "tap"))
  sketch = "pipe main -20,0 20,0; {main_kind} m -20,0; pipe a 0,20 0,{meters(end)}; "
    + "{outlet_kind} o 0,{meters(outlet)}; "
    + "{each("valve", "pump")} d 0,{meters(outlet + device_before_outlet)}"
  expect supplied_taps(sketch) == ""
}

test "a valve that names its pipe joins it to a main, though the main is nearer" {
  sketch = "tank k 0,0; pipe main 0,0 20,0; pipe b 10,1.4 10,20; valve v 10,0.5 b; tap t 10,20"
  expect supplied_taps(sketch) == "t"
}

type Reach = Int where 0 <= it <= 95

test "a device that names a branch feeds it from any main within its reach" (
  from_main: Reach,
  from_branch: Reach,
  aside: Jitter,
) {
  sketch = "tank k -20,0; pipe main -20,0 20,0; pipe b 0,{meters(from_main + from_branch)} 0,20; "
    + "{each("valve", "pump")} d {at_cm(aside, from_main)} b; tap far 20,0; tap t 0,20"
  expect supplied_taps(sketch) == "far t"
  expect supplied_taps(sketch, closed: "d") == "far"
}

type Offset = Int where -90 <= it <= 90

// The taps that have water with device d open, and with it closed, unless the map is refused.
fn effect_of_device(sketch: Str) -> (Text, Text)? {
  (supplied_taps(sketch), supplied_taps(sketch, closed: "d")) catch InvalidMap(_) { none }
}

test "drawing a branch short never changes what a valve near its tee shuts off" (
  gap: Reach,
  valves: [(Offset, Offset); 8],
) {
  main = each("pipe main -20,0 20,0", "pipe west -20,0 0,0; pipe east 0,0 20,0")
  for (x, y) in valves {
    rest = "{main}; tank k -20,0; tap far 20,0; tap t 0,20; valve d {at_cm(x, y)}"
    exact = effect_of_device("pipe b 0,0 0,20; {rest}") else continue
    short = effect_of_device("pipe b 0,{meters(gap)} 0,20; {rest}")
    is_plainly_in_main = x.abs() > y.abs() + 1
    expect short == exact or (short is none and not is_plainly_in_main)
  }
}

test "a pump between two pieces faces their way, and is refused if they disagree" (
  from_west: Reach,
  from_east: Reach,
  aside: (Jitter, Jitter),
) {
  (west, east) = (meters(aside.0), meters(aside.1))
  rest = "tank k -20,{west}; pipe a -20,{west} {meters(-from_west)},{west}; pump d 0,0; tap t 20,0"
  (near, far) = ("{meters(from_east)},{east}", "20,{east}")
  expect effect_of_device("{rest}; pipe b {near} {far}") == ("t", "")
  expect effect_of_device("{rest}; pipe b {far} {near}") is none
}

type Overlap = Int where 0 <= it <= 800
type Percent = Int where 0 <= it <= 100

test "however far two pieces overlap, a valve that's accepted shuts off what's beyond" (
  overlap: Overlap,
  apart: Reach,
  valve: (Percent, Percent),
) {
  (a, b) = ("{meters(overlap)},0", "0,{meters(apart)}")
  pipes = each("pipe a -30,0 {a}; pipe b {b} 30,0.5", "pipe b 30,0.5 {b}; pipe a {a} -30,0")
  rest = "{pipes}; tank k -30,0; tap t 30,0.5"
  inside = at_cm(overlap * valve.0 / 100, apart * valve.1 / 100)
  if effect_of_device("{rest}; valve d {inside}") is some(effect) { expect effect == ("t", "") }
  expect effect_of_device("{rest}; valve d -1.5,0") == ("t", "")
}

test "a valve beside a tee isn't mistaken for one in an overlap" {
  rest = each(
    "pipe a -20,0 20,0 20,20; pipe b 0,0 0,10 20,10",              // A bypass.
    "pipe a -20,0 20,0 20,20; pipe b 0,0 0,30 30,30 30,20 10,20",  // Each ends on the other.
    "pipe a -20,0 3,0; pipe b 0,0 0,20",                           // A washout.
    "pipe a -20,0 0.8,0; pipe b 0,0 0,20; pipe c 0.8,0 20,0",
  )
  expect effect_of_device("{rest}; tank k -20,0; valve d 0.5,0") is not none
}

type Slant = Int where -40 <= it <= 40

test "a branch is on the side of a valve where it crosses the main, unless the map is refused" (
  slant: Slant,
  overshoot: Reach,
  fitting: (Offset, Offset)?,
  valves: [Offset; 6],
) {
  // The branch crosses at 0,0. It stops just beyond, or else runs on and has a fitting.
  run = F64(slant) / 20.0
  var beyond = meters(overshoot), rest = "pipe main -20,0 20,0; tank k -20,0; tap t {slant},20"
  if fitting is some((along, up)) {
    beyond = 20.0
    rest.add("; fitting f {meters(along) + meters(up) * run},{meters(up)}")
  }

  rest.add("; pipe b {slant},20 {-beyond * run},{-beyond}")
  for x in valves {
    effect = effect_of_device("{rest}; valve d {meters(x)},0") else continue
    expect effect == ("t", if x > 0 { "t" } else { "" })
  }

  expect effect_of_device("{rest}; valve d 3,0") == ("t", "t")
  expect effect_of_device("{rest}; valve d -3,0") == ("t", "")
}

// The effect of device d, which has to be the same whichever pipe is read first and whichever way
// each is drawn.
fn effect_however_drawn(a: [Text], b: [Text], rest: Str) -> (Text, Text)? {
  var effects = List<(Text, Text)?>()
  for a_way in [a.join(" "), a.reversed().join(" ")] {
    for b_way in [b.join(" "), b.reversed().join(" ")] {
      effects.push(effect_of_device("pipe a {a_way}; pipe b {b_way}; {rest}"))
      effects.push(effect_of_device("pipe b {b_way}; pipe a {a_way}; {rest}"))
    }
  }

  expect effects.all(effect => effect == effects[0])
  effects[0]
}

type Aside = Int where 5 <= it <= 95
type Along = Int where 2 <= it <= 120

test "a tap or a tank in a corner is accepted just if it doesn't matter which pipe it's on" (
  aside: Aside,
  along: Along,
  is_device_in_branch: Bool,
  does_cross: Bool,
  has_fitting: Bool,
) {
  (corner, station) = (at_cm(aside, aside), meters(along) + 0.005)
  var rest = each("tap x {corner}; tank k -20,0", "tank x {corner}; tap m -20,0") + "; tap t 0,20"
  rest.add(if is_device_in_branch { "; valve d 0,{station} b" } else { "; valve d {station},0 a" })
  if has_fitting { rest.add("; fitting f 0,0") }
  start = if does_cross { "0,-20" } else { "0,0" }
  effect = effect_however_drawn(["-20,0", "20,0"], [start, "0,20"], rest)
  expect (effect is not none) == ((has_fitting or not does_cross) and along > aside)
}

type Millimeters = Int where -30 <= it <= 30

test "a tap between two separate pipes is on the one that's over 1 cm nearer, or is refused" (
  aside: Aside,
  nearer_by: Millimeters,
) {
  y = meters(aside) + (F64(nearer_by) + 0.5) / 1000.0
  effect = effect_however_drawn(
    ["-3,-9", "-3,{-meters(aside)}", "3,{-meters(aside)}", "3,-9"],
    ["-30,{y}", "30,{y}"],
    "tank k -15,{y}; tap t 0,0",
  )
  expected: (Text, Text)? = if nearer_by >= 10 {
    ("", "")
  } else if nearer_by < -10 {
    ("t", "t")
  } else {
    none
  }

  expect effect == expected
}

test "a tap that's outside a bend with a valve in it is refused, whichever pipe is read first" {
  rest = "tank k -20,0; valve d 0,0; tap t 0.5,-0.5"
  expect effect_however_drawn(["-20,0", "0,0"], ["0,0", "0,20"], rest) is none
}
