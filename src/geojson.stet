// Reads pipes and points from a GeoJSON FeatureCollection. The ranges on numbers only keep out
// values that can't be meant.
import json
import vectors { vec2 }
import ./equipment { Device, Mechanism, Pump, Tank, Tap, Valve }
import ./fields { number, optional_number }
import ./polyline { Vertex }
import ./survey { Drawing, DrawnLine, Item, Point, Units }

const max_meters = 100_000_000.0

// Adds one file's features to the drawing.
pub fn read_into(edit drawing: Drawing, source: [u8], units: Units) {
  document = json.parse(source)
  for feature in document.at("features").items() {
    id = read_feature_id(feature)
    (geometry, properties) = (feature.at("geometry"), feature.at("properties"))
    coordinates = geometry.at("coordinates")
    match geometry.at("type").text() {
      "Point" => drawing.points.push(read_point(id, coordinates, properties, units))
      "LineString" => drawing.lines.push(read_line(id, coordinates, properties, units))
      "MultiLineString" => {
        parts = coordinates.list(min_items: 1, part => read_line(id, part, properties, units))
        for at, part in parts {
          drawing.lines.push(
            if parts.size == 1 { part } else { DrawnLine { ..part, id: "{id}/{at + 1}" } }
          )
        }
      }
      else => fail geometry.at("type").error("must be Point, LineString or MultiLineString")
    }
  }
}

fn read_feature_id(feature: json.Node) -> Text {
  property = feature.at("properties").at("id")
  read_id(
    if not property.has_value() and feature.at("id").has_value() {
      feature.at("id")
    } else {
      property
    }
  )
}

fn read_id(node: json.Node) -> Text {
  if node.as_int() is some(whole) { return "{whole}" }
  id = node.text(min: 1)
  if id.bytes.any(byte => byte < ' ') { fail node.error("can't have a control character in it") }
  id
}

fn read_vertex(node: json.Node, units: Units) -> Vertex {
  x = number(node.item(0), -max_meters, max_meters)
  y = number(node.item(1), -max_meters, max_meters)
  if units is :degrees and not (x.abs() <= 180.0 and y.abs() < 90.0) {
    fail node.error("isn't a longitude and a latitude. For a projected map, use --meters")
  }

  // Mapping tools write a third coordinate of 0 for "unknown".
  height = read_elevation(node.item(2))
  Vertex { position: vec2(x, y), elevation_m: if height == 0.0 { none } else { height } }
}

fn read_elevation(node: json.Node) -> F64? { optional_number(node, -9000.0, 9000.0) }

fn read_line(id: Str, coordinates: json.Node, properties: json.Node, units: Units) -> DrawnLine {
  if properties.at("kind").opt_text() is some(kind) and kind != "pipe" {
    fail properties.at("kind").error("must be pipe, for a line")
  }

  DrawnLine {
    id,
    vertices: coordinates.list(min_items: 2, node => read_vertex(node, units)),
    diameter_mm: number(properties.at("diameter_mm"), 1.0, 100_000.0),
    roughness: number(properties.at("roughness"), 0.000001, 100_000.0),
  }
}

fn read_point(id: Str, coordinates: json.Node, properties: json.Node, units: Units) -> Point {
  vertex = read_vertex(coordinates, units)
  elevation_m = read_elevation(properties.at("elevation_m")) else vertex.elevation_m
  item: Item = match properties.at("kind").text() {
    "tank" => :tank(read_tank(id, properties, elevation_m))
    "tap" => {
      liters_per_day = properties.at("liters_per_day").decimal(0, Int.max_value(), places: 0)
      :tap(Tap { id, liters_per_day })
    }
    "valve" => {
      loss_coefficient = optional_number(properties.at("loss_coefficient"), 0.0, 1e9) else 0.0
      read_device(id, properties, :valve(Valve { loss_coefficient }))
    }
    "pump" => read_device(id, properties, :pump(read_pump(properties)))
    "fitting" => :fitting(id)
    else => fail properties.at("kind").error("must be tank, tap, valve, pump or fitting")
  }

  Point { item, position: vertex.position, elevation_m }
}

fn read_tank(id: Str, properties: json.Node, elevation_m: F64?) -> Tank {
  height_m = read_size(properties.at("height_m"))
  Tank {
    id,
    elevation_m: elevation_m else fail properties.at("elevation_m").error("is needed for a tank"),
    diameter_m: read_size(properties.at("diameter_m")),
    height_m,
    level_m: optional_number(properties.at("level_m"), 0.0, height_m) else height_m,
  }
}

fn read_pump(properties: json.Node) -> Pump {
  Pump {
    flow_lps: read_size(properties.at("flow_lps")),
    head_m: read_size(properties.at("head_m")),
    is_reversed: properties.at("reversed").opt_bool() else false,
  }
}

fn read_device(id: Str, properties: json.Node, mechanism: Mechanism) -> Item {
  is_closed = properties.at("closed").opt_bool() else false
  pipe = properties.at("pipe")
  :device(Device { id, mechanism, is_closed }, if pipe.has_value() { read_id(pipe) } else { none })
}

fn read_size(node: json.Node) -> F64 { number(node, 0.001, 1_000_000.0) }
