// The shape of one mapped line, in meters. A station is a distance along it from its start.
import vectors { Vec2 }

// Things that are this close were drawn at the same place, allowing for rounded coordinates.
pub const touching_m = 0.01

// A vertex as it was drawn.
pub data Vertex { position: Vec2<F64>, elevation_m: F64? = none }

// An elevation that was mapped at a vertex.
pub data Height { station: F64, elevation_m: F64 }

pub type Polyline {
  pub readonly positions: List<Vec2<F64>>,  // Of its vertices. One that's repeated is here once.
  pub readonly stations: List<F64>,
  heights: List<Height>,  // All that were drawn, in order, so a repeated vertex may have several.
} where positions.size >= 2 and stations.size == positions.size

// Returns none if the line is too short to have two separate ends.
pub fn Polyline.of(drawn: [Vertex]) -> Polyline? {
  var positions: List<Vec2<F64>> = [(try drawn.first()).position], stations: List<F64> = [0.0]
  var heights = List<Height>(), length = 0.0
  for vertex in drawn {
    station = length + (vertex.position - positions[positions.size - 1]).length()
    if vertex.elevation_m is some(elevation_m) { heights.push(Height { station, elevation_m }) }
    if station == length { continue }

    positions.push(vertex.position)
    stations.push(station)
    length = station
  }

  if length > touching_m { Polyline { positions, stations, heights } } else { none }
}

pub fn Polyline.length(self) -> F64 { @stations[@stations.size - 1] }

pub fn Polyline.position_at(self, station: F64) -> Vec2<F64> {
  (segment, share) = @locate(station)
  (from, to) = (@positions[segment], @positions[segment + 1])
  if share <= 0.0 { from } else if share >= 1.0 { to } else { from.mix(to, share) }
}

// A vertex has the highest of its heights. Between two vertices that both have any, the line slopes
// evenly from the first of one's to the first of the other's. Elsewhere the elevation is unknown.
pub fn Polyline.elevation_at(self, station: F64) -> F64? {
  if @heights.is_empty() { return none }
  highest = @heights_between(station, station).map(height => height.elevation_m).max()
  if highest is not none { return highest }

  (segment, share) = @locate(station)
  (from, to) = (@first_height(segment), @first_height(segment + 1))
  if share <= 0.0 { from } else if share >= 1.0 { to } else { interpolate(from, to, share) }
}

// The heights from one station to another, including both.
pub fn Polyline.heights_between(self, low: F64, high: F64) -> [Height] {
  first = @heights.partition_point(height => height.station < low)
  @heights[first..@heights.partition_point(height => height.station <= high)]
}

// The direction in which the line was drawn, as a unit vector.
pub fn Polyline.heading(self, station: F64) -> Vec2<F64> {
  segment = @segment_at(station)
  (@positions[segment + 1] - @positions[segment]).normalize_or_zero()
}

// The direction in which the line would carry on past the end that's at this station.
pub fn Polyline.outward(self, end_station: F64) -> Vec2<F64> {
  @heading(end_station).scale(if end_station == 0.0 { -1.0 } else { 1.0 })
}

// The stretch between two stations, cut at each vertex.
pub fn Polyline.straight_parts(self, low: F64, high: F64) -> List<(F64, F64)> {
  first = @segment_at(low)
  List.filled_by(@segment_at(high) + 1 - first, at => {
    (max(low, @stations[first + at]), min(high, @stations[first + at + 1]))
  })
}

fn Polyline.first_height(self, vertex: Int) -> F64? {
  @heights_between(@stations[vertex], @stations[vertex]).first()?.elevation_m
}

// The segment that a station is on, and how far along that it is, as a share of its length.
fn Polyline.locate(self, station: F64) -> (Int, F64) {
  segment = @segment_at(station)
  (segment, (station - @stations[segment]) / (@stations[segment + 1] - @stations[segment]))
}

fn Polyline.segment_at(self, station: F64) -> Int {
  @stations[1..@stations.size - 1].partition_point(start => start <= station)
}

fn interpolate(from: F64?, to: F64?, share: F64) -> F64? {
  (try from) * (1.0 - share) + (try to) * share
}
