import ./drawings { survey_of }
import ./networks { hazen_williams }
import ./survey { InvalidMap }

// In steps of 0.3 m, so that things often touch, overlap and just miss each other.
type Coordinate = Int where 0 <= it <= 12
data Place { x: Coordinate, y: Coordinate }
type Kind = tank | tap | valve | pump | fitting

fn Place.written(self) -> Text { "{F64(@x) * 0.3},{F64(@y) * 0.3}" }

test "a tangle that's accepted gives a model that the simulator can read" (
  lines: [[Place; 3]?; 6],
  points: [(Kind, Place)?; 5],
) {
  var sketch = "pipe main -20,0 20,0"
  for at, line in lines {
    if line is some(places) {
      sketch.add("; pipe {at} {places.map(place => place.written()).join(" ")}")
    }
  }

  for at, point in points {
    if point is some((kind, place)) { sketch.add("; {kind} {at} {place.written()}") }
  }

  survey = survey_of(sketch) catch InvalidMap(_) { return }
  full = assemble(survey, 1.0) catch InvalidMap(_) { return }
  goal = Goal { trim_m: 1.0 }
  expect convert(survey, hazen_williams, 1.0, goal).files.size == 5

  model = simplify(full.network, hazen_williams, goal)
  reduced = model.network
  expect reduced.pipes.all(pipe => pipe.from != pipe.to and pipe.dimensions.length_m >= 0.01)
  expect reduced.devices.all(link => link.from != link.to)
  expect reduced.tanks.all(placed => not reduced.junctions().has(placed.node))

  stretches =
    reduced.pipes.flat_map(pipe => pipe.stretches) + model.omitted.map(gone => gone.stretch)
  for line in survey.lines {
    traced = stretches.filter(part => part.line_id == line.id).sum(part => part.to_m - part.from_m)
    expect (traced - line.shape.length()).abs() < 1e-9
  }
}

fn dry_tap_count(sketch: Str) -> Int {
  reports.unsupplied_taps(assemble(survey_of(sketch), 1.0).network, :meters).rows.size
}

// Any two of these are within the snap distance of each other.
type Centimeters = Int where -35 <= it <= 35
data Miss { x: Centimeters, y: Centimeters }

fn Miss.written(self) -> Text { "{F64(@x) / 100.0},{F64(@y) / 100.0}" }

const far_ends = ["20,20", "-20,20", "-20,-20", "20,-20"]

test "three ends that meet roughly are all joined" (misses: [Miss; 3]) {
  var sketch = "tank k {far_ends[0]}"
  for at, miss in misses {
    sketch.add("; pipe {at} {miss.written()} {far_ends[at]}; tap {at} {far_ends[at]}")
  }

  expect dry_tap_count(sketch) == 0
}

test "whatever ends near a crossing, water gets across only by a fitting" (misses: [Miss?; 4]) {
  var sketch = "pipe a -30,0 30,0; pipe b 0,-30 0,30; tank k 30,0; tap t 0,30"
  for at, branch in misses {
    if branch is some(miss) { sketch.add("; pipe {at} {miss.written()} {far_ends[at]}") }
  }

  expect dry_tap_count(sketch) == 1
  expect dry_tap_count("{sketch}; fitting f 0,0") == 0
}

test "four ends that meet roughly are all joined, even if two overlap or touch" {
  ends = each(
    ["-0.19,0.1", "-0.04,-0.2", "0.34,0.18", "-0.04,0.09"],
    ["0.3,0.3", "0,0", "0.2,0.35", "0,0"],
  )
  east_west = "pipe a {ends[0]} 20,0; pipe c {ends[2]} -20,0; tank k 20,0"
  expect dry_tap_count("{east_west}; pipe b {ends[1]} 0,20; pipe d {ends[3]} 0,-20; tap t 0,20")
    == 0
}
