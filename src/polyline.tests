import vectors { vec2 }

fn vertex(x: F64, y: F64, elevation_m: F64? = none) -> Vertex {
  Vertex { position: vec2(x, y), elevation_m }
}

fn Polyline.vertex_at(self, station: F64) -> Vertex {
  Vertex { position: @position_at(station), elevation_m: @elevation_at(station) }
}

test "stations follow the bends, and skip repeated vertices" {
  corner = vertex(10.0, 0.0, 20.0)
  line = try Polyline.of([vertex(0.0, 0.0, 10.0), corner, corner, vertex(10.0, 4.0)])
  expect line.length() == 14.0
  expect line.vertex_at(5.0) == vertex(5.0, 0.0, 15.0)
  expect line.vertex_at(10.0) == corner
  expect line.vertex_at(12.0) == vertex(10.0, 2.0)
  expect line.straight_parts(4.0, 11.0) == [(4.0, 10.0), (10.0, 11.0)]
  expect line.heading(0.0) == vec2(1.0, 0.0) and line.heading(14.0) == vec2(0.0, 1.0)
}

test "a line needs some length" {
  expect Polyline.of([]) is none
  expect Polyline.of([vertex(1.0, 1.0), vertex(1.0, 1.005)]) is none
}
