// The water network as it was mapped: lines and points that aren't yet connected to each other.
import vectors { Vec2 }
import ./equipment { Device, Tank, Tap }
import ./frame { Frame }
import ./line_index { LineIndex }
import ./polyline { Polyline, Vertex }

pub type Units = degrees | meters

pub type Item =
  | tank(Tank)
  | tap(Tap)
  | device(device: Device, line_id: Text?)  // The map may say which line it's in.
  | fitting(id: Text)

pub data Point { item: Item, position: Vec2<F64>, elevation_m: F64? = none }

// What the files hold, in their own coordinates.
pub data Drawing { lines: List<DrawnLine> = [], points: List<Point> = [] }
pub data DrawnLine { id: Text, vertices: List<Vertex>, diameter_mm: F64, roughness: F64 }

// The same, in meters, once it has been checked as a whole.
pub data Survey { frame: Frame, lines: List<Line>, points: List<Point> }
pub data Line { id: Text, shape: Polyline, diameter_mm: F64, roughness: F64 }

// Each problem is a sentence that says what to mend. They're reported together, to save the user
// from finding them one run at a time.
pub data InvalidMap { problems: List<Text> }

// How messages and reports name a point.
pub fn Point.label(self) -> Text {
  match @item {
    :tank(tank) => "tank {tank.id}"
    :tap(tap) => "tap {tap.id}"
    :device(device, _) if device.mechanism is :pump(_) => "pump {device.id}"
    :device(device, _) => "valve {device.id}"
    :fitting(id) => "fitting {id}"
  }
}

pub fn Line.label(self) -> Text { "pipe {@id}" }

// A valve or a pump that names its line can't be in any other.
pub fn Point.can_sit_on(self, line: Line) -> Bool {
  :device(_, some(line_id)) = @item else return true
  line.id == line_id
}

pub fn Survey.of(drawing: Drawing, units: Units) -> Survey {
  claim if succeeds {
    identical(result.points.map(point => point.item), drawing.points.map(point => point.item))
  }

  claim if succeeds {
    result.lines.map(line => line.id) == drawing.lines.map(line => line.id)
  }

  first = drawing.lines.first() else fail InvalidMap { problems: ["the map has no pipes"] }
  frame: Frame = if units is :meters { :meters } else { Frame.around(first.vertices[0].position) }
  var problems = repeated_labels(drawing).map(label => "there's more than one {label}")

  var lines = List<Line>()
  for line in drawing.lines {
    vertices =
      line.vertices.map(vertex => Vertex { ..vertex, position: frame.to_meters(vertex.position) })
    if not vertices.all(vertex => frame.is_accurate_at(vertex.position)) {
      problems.push(
        "pipe {line.id} goes over 100 km from the start of pipe {first.id}. "
          + "If the coordinates aren't longitude and latitude, use --meters"
      )
      break
    }

    if Polyline.of(vertices) is some(shape) {
      lines.push(Line {
        id: line.id,
        shape,
        diameter_mm: line.diameter_mm,
        roughness: line.roughness,
      })
    } else {
      problems.push("pipe {line.id} has no length")
    }
  }

  if not is_demand_countable(drawing.points) {
    problems.push("the total demand is too large to count")
  }

  if not problems.is_empty() { fail InvalidMap { problems } }
  points = drawing.points.map(point => Point { ..point, position: frame.to_meters(point.position) })
  Survey { frame, lines, points }
}

pub fn Survey.index(self) -> LineIndex { LineIndex(@lines.map(line => line.shape)) }

fn repeated_labels(drawing: Drawing) -> List<Text> {
  var counts = Map<Text, Int>()
  for line in drawing.lines { counts.increment("pipe {line.id}") }
  for point in drawing.points { counts.increment(point.label()) }
  counts.filter((_, count) => count > 1).keys()
}

fn is_demand_countable(points: [Point]) -> Bool {
  var total = 0
  for point in points {
    if point.item is :tap(tap) {
      total = total.checked_add(tap.liters_per_day) else return false
    }
  }

  true
}
