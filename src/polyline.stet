// The shape of one mapped line, in meters. A station is a distance along it from its start.
import vectors { Vec2 }

// Things that are this close were drawn at the same place, allowing for rounded coordinates.
pub const touching_m = 0.01

pub data Vertex { position: Vec2<F64>, elevation_m: F64? = none }

// An elevation that was mapped at a vertex.
pub data Height { station: F64, elevation_m: F64 }

pub type Polyline {
  pub readonly vertices: List<Vertex>,
  pub readonly stations: List<F64>,
  heights: List<Height>,  // All that were drawn, in order, even on a repeated vertex.
} where vertices.size >= 2 and stations.size == vertices.size

// A repeated vertex is kept once, with the first elevation that it's given. Returns none if the
// line is too short to have two separate ends.
pub fn Polyline.of(drawn: [Vertex]) -> Polyline? {
  var vertices: List<Vertex> = [try drawn.first()], stations: List<F64> = [0.0], length = 0.0
  var heights = List<Height>()
  for vertex in drawn {
    edit last = vertices[vertices.size - 1]
    station = length + (vertex.position - last.position).length()
    if vertex.elevation_m is some(elevation_m) { heights.push(Height { station, elevation_m }) }
    if station == length {
      last.elevation_m = last.elevation_m else vertex.elevation_m
      continue
    }

    vertices.push(vertex)
    stations.push(station)
    length = station
  }

  if length > touching_m { Polyline { vertices, stations, heights } } else { none }
}

pub fn Polyline.length(self) -> F64 { @stations[@stations.size - 1] }

// The elevation is known at a vertex that has one, and between two that do.
pub fn Polyline.at(self, station: F64) -> Vertex {
  segment = @segment_at(station)
  (from, to) = (@vertices[segment], @vertices[segment + 1])
  share = (station - @stations[segment]) / (@stations[segment + 1] - @stations[segment])
  if share <= 0.0 { return from }
  if share >= 1.0 { return to }
  Vertex {
    position: from.position.mix(to.position, share),
    elevation_m: interpolate(from.elevation_m, to.elevation_m, share),
  }
}

// The heights from one station to another, including both.
pub fn Polyline.heights_between(self, low: F64, high: F64) -> [Height] {
  first = @heights.partition_point(height => height.station < low)
  @heights[first..@heights.partition_point(height => height.station <= high)]
}

// The same as `at` gives, except that a repeated vertex has the highest of its elevations.
pub fn Polyline.elevation_at(self, station: F64) -> F64? {
  @heights_between(station, station).map(height => height.elevation_m).max()
    else @at(station).elevation_m
}

// The direction in which the line was drawn, as a unit vector.
pub fn Polyline.heading(self, station: F64) -> Vec2<F64> {
  segment = @segment_at(station)
  (@vertices[segment + 1].position - @vertices[segment].position).normalize_or_zero()
}

// The direction in which the line would carry on past the end that's at this station.
pub fn Polyline.outward(self, end_station: F64) -> Vec2<F64> {
  @heading(end_station).scale(if end_station == 0.0 { -1.0 } else { 1.0 })
}

// The stretch between two stations, cut at each vertex.
pub fn Polyline.straight_parts(self, low: F64, high: F64) -> List<(F64, F64)> {
  first = @segment_at(low)
  List.filled_by(@segment_at(high) + 1 - first, at => {
    (max(low, @stations[first + at]), min(high, @stations[first + at + 1]))
  })
}

fn Polyline.segment_at(self, station: F64) -> Int {
  @stations[1..@stations.size - 1].partition_point(start => start <= station)
}

fn interpolate(from: F64?, to: F64?, share: F64) -> F64? {
  (try from) * (1.0 - share) + (try to) * share
}
