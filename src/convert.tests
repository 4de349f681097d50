import ./circuit { Peak }
import ./fixtures/drawings { at_cm, survey_of }
import ./fixtures/networks { hazen_williams }
import ./fixtures/streets { Link, Streets, Truth }
import ./fixtures/written { Written }
import ./geojson
import ./simplify { TooManyJunctions, simplify }
import ./survey { Drawing, InvalidMap }

// In steps of 0.3 m, so that things often touch, overlap and just miss each other.
type Coordinate = Int where 0 <= it <= 12
data Place { x: Coordinate, y: Coordinate }
type Kind = tank | tap | valve | pump | fitting

fn Place.written(self) -> Text { "{F64(@x) * 0.3},{F64(@y) * 0.3}" }

test "a tangle that's accepted gives a model that the simulator can read" (
  lines: [[Place; 3]?; 6],
  points: [(Kind, Place)?; 5],
) {
  var sketch = "pipe main -20,0 20,0"
  for at, line in lines {
    if line is some(places) {
      sketch.add("; pipe {at} {places.map(place => place.written()).join(" ")}")
    }
  }

  for at, point in points {
    if point is some((kind, place)) { sketch.add("; {kind} {at} {place.written()}") }
  }

  survey = survey_of(sketch) catch InvalidMap(_) { return }
  full = assemble(survey, 1.0) catch InvalidMap(_) { return }
  goal = Goal { trim_m: 1.0 }
  output = convert(survey, hazen_williams, 1.0, goal)
  expect output.files.size == 5
  Written.of(output).check_consistent()

  model = simplify(full.network, hazen_williams, goal)
  reduced = model.network
  expect reduced.pipes.all(pipe => pipe.from != pipe.to and pipe.dimensions.length_m >= 0.01)
  expect reduced.devices.all(link => link.from != link.to)
  expect reduced.tanks.all(placed => not reduced.junctions().has(placed.node))

  stretches =
    reduced.pipes.flat_map(pipe => pipe.stretches) + model.omitted.map(gone => gone.stretch)
  for line in survey.lines {
    traced = stretches.filter(part => part.line_id == line.id).sum(part => part.to_m - part.from_m)
    expect (traced - line.shape.length()).abs() < 1e-9
  }
}

fn dry_tap_count(sketch: Str) -> Int {
  reports.unsupplied_taps(assemble(survey_of(sketch), 1.0).network, :meters).rows.size
}

// Any two of these are within the snap distance of each other.
type Centimeters = Int where -35 <= it <= 35
data Miss { x: Centimeters, y: Centimeters }

const far_ends = ["20,20", "-20,20", "-20,-20", "20,-20"]

test "three ends that meet roughly are all joined" (misses: [Miss; 3]) {
  var sketch = "tank k {far_ends[0]}"
  for at, miss in misses {
    sketch.add("; pipe {at} {at_cm(miss.x, miss.y)} {far_ends[at]}; tap {at} {far_ends[at]}")
  }

  expect dry_tap_count(sketch) == 0
}

test "whatever ends near a crossing, water gets across only by a fitting" (misses: [Miss?; 4]) {
  var sketch = "pipe a -30,0 30,0; pipe b 0,-30 0,30; tank k 30,0; tap t 0,30"
  for at, branch in misses {
    if branch is some(miss) {
      sketch.add("; pipe {at} {at_cm(miss.x, miss.y)} {far_ends[at]}")
    }
  }

  expect dry_tap_count(sketch) == 1
  expect dry_tap_count("{sketch}; fitting f 0,0") == 0
}

test "four ends that meet roughly are all joined, even if two overlap or touch" {
  ends = each(
    ["-0.19,0.1", "-0.04,-0.2", "0.34,0.18", "-0.04,0.09"],
    ["0.3,0.3", "0,0", "0.2,0.35", "0,0"],
  )
  east_west = "pipe a {ends[0]} 20,0; pipe c {ends[2]} -20,0; tank k 20,0"
  expect dry_tap_count("{east_west}; pipe b {ends[1]} 0,20; pipe d {ends[3]} 0,-20; tap t 0,20")
    == 0
}

// The places that these one-way steps lead to from the starts.
fn reached(starts: [Text], steps: [(Text, Text)]) -> Set<Text> {
  var found = Set.of(starts), count = -1
  while found.size != count {
    count = found.size
    for (from, to) in steps {
      if found.has(from) { found.add(to) }
    }
  }

  found
}

fn both_ways(pipes: [(Text, Text)]) -> List<(Text, Text)> {
  pipes + pipes.map(pipe => (pipe.1, pipe.0))
}

// What the files show, in the terms that the map's truth is in. The places are the model's nodes.
fn shown_by(written: Written) -> Truth {
  var shown = Truth {
    pipes: written.rows("PIPES").map(row => (row[1], row[2])),
    tanks: Map.of(written.ids("TANKS"), id => (id, id)),
    taps: Map.of(written.tables["tap-map.csv"], row => (row[0], row[2])),
    liters_per_day: written.demands().values().sum(),
  }

  for row in written.rows("VALVES") + written.rows("PUMPS") {
    is_closed = written.rows("STATUS").has([row[0], "Closed"])
    shown.links.push(Link {
      id: row[0],
      from: row[1],
      to: row[2],
      is_closed,
      is_pump: row[3] == "HEAD",
    })
  }

  shown
}

// For each tank, tap and side of a device, the others that plain pipes connect it to.
fn Truth.neighbors(self) -> Map<Text, List<Text>> {
  var places = Map<Text, Text>()
  for id, place in @tanks { places[id] = place }
  for id, place in @taps { places[id] = place }
  for link in @links {
    places["inlet of {link.id}"] = link.from
    places["outlet of {link.id}"] = link.to
  }

  steps = both_ways(@pipes)
  Map.of(places.keys(), id => {
    zone = reached([places[id]], steps)
    (id, places.filter((_, place) => zone.has(place)).keys().sorted())
  })
}

fn Truth.dry_taps(self) -> List<Text> {
  var steps = both_ways(@pipes)
  for link in @links {
    if link.is_closed { continue }
    steps.push((link.from, link.to))
    if not link.is_pump { steps.push((link.to, link.from)) }
  }

  wet = reached(@tanks.values(), steps)
  @taps.filter((_, place) => not wet.has(place)).keys().sorted()
}

test "the files keep every rule, on rough maps whose connections are known" (streets: Streets) {
  set_time_limit(120s)
  check_files(streets.draw(), none)
}

test "the files keep every rule with a bound on the pressures too" (streets: Streets) {
  set_time_limit(120s)
  peak = Peak { factor: 10.0, coefficient: 10.667 }
  check_files(streets.draw(), Study { peak, max_shift_m: 0.05 })
}

test "the files keep every rule when abandoned parts are left out" (
  streets: Streets,
  is_disused: [Bool; 6],
) {
  set_time_limit(120s)
  check_files(streets.with_disused(is_disused).draw(), none, drop_abandoned: true)
}

fn Truth.survey(self) -> Survey {
  var drawing = Drawing {}
  geojson.read_into(edit drawing, @geojson(), :meters)
  Survey.of(drawing, :meters)
}

// The goal that changes the least, and the one with the lowest limit that can be met.
fn extreme_goals(survey: Survey, study: Study?, drop_abandoned: Bool) -> List<Goal> {
  var tightest = Goal { trim_m: 10.0, max_junctions: 0, drop_abandoned }
  _ = convert(survey, hazen_williams, 1.0, tightest, study) catch TooManyJunctions(refusal) {
    tightest.max_junctions = refusal.fewest
  }

  [Goal { trim_m: 0.0, drop_abandoned }, tightest]
}

fn check_files(truth: Truth, study: Study?, drop_abandoned: Bool = false) {
  survey = truth.survey()
  for goal in extreme_goals(survey, study, drop_abandoned) {
    written = Written.of(convert(survey, hazen_williams, 1.0, goal, study))
    written.check_consistent()
    shown = shown_by(written)
    expect shown.liters_per_day == truth.liters_per_day
    expect shown.neighbors() == truth.neighbors()
    expect shown.dry_taps() == truth.dry_taps()
    expect written.tables["unsupplied-taps.csv"].map(row => row[0]).sorted() == truth.dry_taps()
    if goal.max_junctions is some(limit) { expect written.demands().size == limit }

    max_shift_m = study?.max_shift_m else continue
    for row in written.tables["tap-map.csv"] {
      if truth.dry_taps().has(row[0]) {
        expect row[3..] == ["", "", ""]
      } else {
        expect row[5].to_float() is some(shift_m) and shift_m.abs() <= max_shift_m
      }
    }
  }
}

// The parts that have nothing but pipes, each as the places in it.
fn Truth.abandoned_parts(self) -> List<Set<Text>> {
  steps = both_ways(@pipes + @links.map(link => (link.from, link.to)))
  in_use = reached(@tanks.values() + @taps.values() + @links.map(link => link.from), steps)
  var parts = List<Set<Text>>()
  for place in @lines.values() {
    if not in_use.has(place) { parts.push_unique(reached([place], steps)) }
  }

  parts
}

test "leaving out abandoned parts is like deleting them from the map" (
  streets: Streets,
  is_disused: [Bool; 6],
) {
  set_time_limit(120s)
  studies: List<Study?> = [
    none,
    Study { peak: Peak { factor: 10.0, coefficient: 10.667 }, max_shift_m: 0.05 },
  ]
  (truth, study) = (streets.with_disused(is_disused).draw(), each(studies))
  (survey, parts) = (truth.survey(), truth.abandoned_parts())
  gone = truth.lines.filter((_, place) => parts.any(part => part.has(place)))
  tidied = Survey { ..survey, lines: survey.lines.filter(line => not gone.has(line.id)) }
  gone_m = survey.lines.filter(line => gone.has(line.id)).sum(line => line.shape.length())
  usual = convert(survey, hazen_williams, 1.0, Goal { trim_m: 10.0 })

  for goal in extreme_goals(tidied, study, drop_abandoned: false) {
    by_hand = convert(tidied, hazen_williams, 1.0, goal, study)
    output = convert(survey, hazen_williams, 1.0, Goal { ..goal, drop_abandoned: true }, study)
    expect output.summary
      == [
        usual.summary[0],
        by_hand.summary[1],
        usual.summary[2],
        usual.summary[3],
        "Cut-off parts left out: {parts.size}, with {gone_m.round()} m of pipe",
      ] + by_hand.summary[4..]

    (written, expected) = (Written.of(output), Written.of(by_hand))
    expect written.sections == expected.sections
    expect written.tables["tap-map.csv"] == expected.tables["tap-map.csv"]
    expect written.tables["repairs.csv"] == Written.of(usual).tables["repairs.csv"]

    rows = written.tables["pipe-map.csv"]
    expect rows.filter(row => not gone.has(row[0])) == expected.tables["pipe-map.csv"]
    expect rows.filter(row => gone.has(row[0]))
      == Written.of(usual).tables["pipe-map.csv"]
        .filter(row => gone.has(row[0]))
        .map(row => row[..3] + ["", "cut off from every tank"])
  }
}

type Clearance = Int where 40 <= it <= 70
type Slip = Int where -8 <= it <= 8

// Each pipe's second piece starts a few centimeters from where its first one ends.
data Break { from_other_pipe: Clearance, along: Slip, across: Slip }

test "drawing pipes in pieces doesn't join one to another that it passes" (
  a: Break,
  b: Break,
  spur: Bool,
) {
  (a_at, b_at) = (a.from_other_pipe, b.from_other_pipe)
  main = "tank k -20,0; pipe a1 -20,0 {at_cm(a_at, 0)}; "
    + "pipe a2 {at_cm(a_at + a.along, a.across)} 20,0"
  crossing = "pipe b1 0,-20 {at_cm(0, b_at)}; pipe b2 {at_cm(b.across, b_at + b.along)} 0,20"
  alongside = "pipe b1 -9,9 {at_cm(-200, b_at)} {at_cm(a_at, b_at)}; "
    + "pipe b2 {at_cm(a_at + b.along, b_at + b.across)} {at_cm(300, b_at)} 0,20"
  var sketch = "{main}; {each(crossing, alongside)}; tap t 0,20"
  if spur { sketch.add("; pipe spur -0.3,-0.05 -9,-20") }
  expect dry_tap_count(sketch) == 1
  expect dry_tap_count("{sketch}; fitting f 0.2,0.2") == 0
}
