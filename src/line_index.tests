import ./polyline { Vertex }

type Coordinate = Int where 0 <= it <= 20
type Corner = (Coordinate, Coordinate)

fn position_of(corner: Corner) -> Vec2<F64> { vec2(F64(corner.0), F64(corner.1)) }

fn line_of(corners: [Corner]) -> Polyline? {
  Polyline.of(corners.map(corner => Vertex { position: position_of(corner) }))
}

test "a bend is one pass, and a line that comes back makes another" {
  index = LineIndex([try line_of([(0, 0), (4, 0), (8, 0), (8, 1), (0, 1)])])
  passes = index.passes_near(vec2(4.0, 0.25), 1.0)
  expect passes.map(pass => (pass.spot.station, pass.gap_m)) == [(4.0, 0.25), (13.0, 0.75)]
}

test "finds what walking along every line finds" (drawn: List<[Corner; 3]>, center: Corner) {
  lines = drawn.filter_map(corners => line_of(corners))
  position = position_of(center)
  passes = LineIndex(lines).passes_near(position, 3.0)
  for pass in passes {
    distance = (lines[pass.spot.line].position_at(pass.spot.station) - position).length()
    expect pass.gap_m <= 3.0 and (distance - pass.gap_m).abs() < 1e-9
  }

  for line, shape in lines {
    for step in 0..=50 {
      distance = (shape.position_at(shape.length() * F64(step) / 50.0) - position).length()
      if distance < 2.999 {
        expect passes.any(pass => pass.spot.line == line and pass.gap_m <= distance + 1e-9)
      }
    }
  }
}

// The distance from the nearer end of one line to another line.
fn distance_from_ends(from: Polyline, to: Polyline) -> F64 {
  passes =
    [0.0, from.length()].flat_map(end => LineIndex([to]).passes_near(from.position_at(end), 100.0))
  passes.map(pass => pass.gap_m).min() else panic("every line is within 100 m")
}

test "finds the narrowest gap that measuring from every end finds" (
  drawn: List<[Corner; 4]>,
  own_corners: [Corner; 4],
) {
  own = line_of(own_corners) else return
  lines = [own] + drawn.filter_map(corners => line_of(corners))
  found = LineIndex(lines).only(line => line > 0).narrowest_gap(0, own, 2.9)
  widths =
    lines[1..].flat_map(other => [distance_from_ends(own, other), distance_from_ends(other, own)])
  gap = found else {
    expect widths.all(width => width > 2.9)
    return
  }

  expect gap.width_m <= 2.9 and widths.min() == gap.width_m
  expect gap.from.line == 0 and gap.to.line > 0
  across = own.position_at(gap.from.station) - lines[gap.to.line].position_at(gap.to.station)
  expect (across.length() - gap.width_m).abs() < 1e-9
}
