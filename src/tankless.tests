import vectors { Vec2, vec2 }
import ./assemble { assemble }
import ./fixtures/drawings { survey_of }
import ./network { Network }
import ./reports
import ./survey { InvalidMap }

fn rows_for(sketch: Str) -> List<Text> {
  found = assemble(survey_of(sketch), 1.0).findings.filter(row => row.outcome is :tankless)
  reports.repairs(found, :meters).rows.map(row => row[1..].join(","))
}

const fed_main = "pipe main 0,0 100,0; tank k 0,0"

test "a gap is measured from an end on either side, and placed on the cut-off pipe" {
  expect rows_for("{fed_main}; pipe b 50,40 50,4") == ["pipe b + pipe main,4.00,50.000,4.000"]
  expect rows_for("{fed_main}; pipe b 103,-70 103,70") == ["pipe b + pipe main,3.00,103.000,0.000"]
  expect rows_for("{fed_main}; pipe b 40,-9 40,2 60,2 60,20")
    == ["pipe b + pipe main,9.00,40.000,-9.000"]
}

test "a gap of over 50 m isn't given, nor is one to another part with no tank" {
  expect rows_for("{fed_main}; pipe b 150,0 170,0; pipe c 172,0 190,0")
    == ["pipe b + pipe main,50.00,150.000,0.000", "pipe c,,172.000,0.000"]
  expect rows_for("{fed_main}; pipe b 150.01,0 170,0") == ["pipe b,,150.010,0.000"]
}

test "a tank that's on no pipe feeds no part, and a point on no pipe isn't one" {
  expect rows_for("pipe a 0,0 9,0; tank k 0,2; tap t 9,2") == ["pipe a,,0.000,0.000"]
}

test "a closed valve or a pump that faces away cuts nothing off" {
  var survey = survey_of("{fed_main}; valve v 20,0; reversed_pump p 100.7,0; pipe b 101.4,0 120,0")
  for edit point in survey.points {
    if edit point.item is :device(device, _) { device.is_closed = true }
  }

  expect assemble(survey, 1.0).findings.all(row => row.outcome is not :tankless)
}

// The ids of the lines in each part of a network, and whether it has a tank.
fn parts_in(built: Network) -> List<(Set<Text>, Bool)> {
  links =
    built.pipes.map(pipe => (pipe.from, pipe.to)) + built.devices.map(link => (link.from, link.to))
  var labels = List.filled_by(built.nodes.size, node => node)
  for (from, to) in links {
    (kept, merged) = (labels[from], labels[to])
    labels = labels.map(label => if label == merged { kept } else { label })
  }

  Set.of(built.pipes.map(pipe => labels[pipe.from])).map(part => {
    pipes = built.pipes.filter(pipe => labels[pipe.from] == part)
    ids = pipes.flat_map(pipe => pipe.stretches).map(stretch => stretch.line_id)
    (Set.of(ids), built.tanks.any(placed => labels[placed.node] == part))
  })
}

// These are for straight lines.
fn Line.ends(self) -> List<Vec2<F64>> { @shape.positions }

fn Line.distance_to(self, position: Vec2<F64>) -> F64 {
  along = (position - @ends()[0]).dot(@shape.heading(0.0))
  (@shape.position_at(along) - position).length()
}

fn Line.gap_to(self, other: Line) -> F64 {
  widths = @ends().map(end => other.distance_to(end)) + other.ends().map(end => @distance_to(end))
  widths.min() else panic("a line has ends")
}

// On a coarse grid, so that lines often meet, and gaps fall on both sides of 50 m.
type Step = Int where 0 <= it <= 4
data Corner { x: Step, y: Step, is_nudged: Bool }
type Kind = tank | tap | valve | pump | fitting

fn Corner.written(self) -> Text {
  "{F64(@x) * 31.0 + if @is_nudged { 0.7 } else { 0.0 }},{@y * 29}"
}

test "just the parts with no tank have a row each, which gives the narrowest gap" (
  drawn: [(Corner, Corner, Kind?); 7],
) {
  var sketch = "pipe main 0,0 31,0; tank k 0,0"
  for at, (from, to, kind) in drawn {
    if from == to { continue }
    sketch.add("; pipe {at} {from.written()} {to.written()}")
    if kind is some(point) { sketch.add("; {point} {at} {to.written()}") }
  }

  survey = survey_of(sketch)
  full = assemble(survey, 1.0) catch InvalidMap(_) { return }
  rows = full.findings.filter(row => row.outcome is :tankless)
  parts = parts_in(full.network)
  expect rows.size == parts.count(((_, has_tank)) => not has_tank)

  fed = survey.lines.filter(line => parts.any(((ids, has_tank)) => has_tank and ids.has(line.id)))
  for (ids, has_tank) in parts {
    if has_tank { continue }
    own = survey.lines.filter(line => ids.has(line.id))
    row = try rows.first_where(row => own.any(line => line.label() == row.features[0]))
    named = try own.first_where(line => line.label() == row.features[0])
    expect named.distance_to(row.position) < 1e-9

    narrowest = try own.flat_map(line => fed.map(other => line.gap_to(other))).min()
    if narrowest > 50.0 {
      expect row.gap_m is none and row.features.size == 1
    } else {
      other = try fed.first_where(line => line.label() == row.features[1])
      widths = [try row.gap_m, named.gap_to(other)]
      expect widths.all(width => (width - narrowest).abs() < 1e-9)
      expect other.distance_to(row.position) < narrowest + 1e-9
    }
  }
}
