fn read_one(shape: Str, coordinates: Str, properties: Str, units: Units = :meters) -> Drawing {
  geometry = "\{\"type\": \"{shape}\", \"coordinates\": {coordinates}}"
  feature = "\{\"id\": 7, \"geometry\": {geometry}, \"properties\": \{{properties}}}"
  var drawing = Drawing {}
  read_into(edit drawing, "\{\"features\": [{feature}]}", units)
  drawing
}

fn item_with(properties: Str) -> Item { read_one("Point", "[1, 2]", properties).points[0].item }

// The last part of the path of the value that's refused.
fn refused_property(properties: Str) -> Text {
  _ = item_with(properties) catch e { return e.path.trim_prefix("features[0].properties.") }
  "nothing"
}

const bore = `"diameter_mm": 63, "roughness": 140`

test "a line has its vertices, and the feature's id if its properties give none" {
  line = read_one("LineString", "[[0, 0, 512.5], [3, 4]]", bore).lines[0]
  expect (line.id, line.diameter_mm, line.roughness) == ("7", 63.0, 140.0)
  expect line.vertices[0].elevation_m == 512.5
  expect line.vertices[1] == Vertex { position: vec2(3.0, 4.0) }
}

test "the parts of a MultiLineString are numbered if there are several" {
  part = "[[0, 0], [3, 4]]"
  expect read_one("MultiLineString", "[{part}]", bore).lines.map(line => line.id) == ["7"]
  expect read_one("MultiLineString", "[{part}, {part}]", bore).lines.map(line => line.id)
    == ["7/1", "7/2"]
}

test "each kind of point" {
  expect item_with(`"id": "A", "kind": "tap", "liters_per_day": 250.0`)
    == :tap(Tap { id: "A", liters_per_day: 250 })
  expect item_with(`"kind": "tank", "elevation_m": 9, "diameter_m": 4, "height_m": 2`)
    == :tank(Tank { id: "7", elevation_m: 9.0, diameter_m: 4.0, height_m: 2.0, level_m: 2.0 })
  expect item_with(`"kind": "valve", "closed": true, "pipe": 3, "loss_coefficient": null`)
    == :device(Device { id: "7", mechanism: :valve(Valve {}), is_closed: true }, "3")
  pump = Pump { flow_lps: 2.0, head_m: 30.0, is_reversed: true }
  expect item_with(`"kind": "pump", "flow_lps": 2, "head_m": 30, "reversed": true`)
    == :device(Device { id: "7", mechanism: :pump(pump) }, none)
  expect item_with(`"kind": "fitting"`) == :fitting("7")
}

test "a missing or impossible value is refused by name" {
  expect refused_property(`"kind": "latrine"`) == "kind"
  expect refused_property(`"kind": "tap"`) == "liters_per_day"
  expect refused_property(`"kind": "tap", "liters_per_day": -1`) == "liters_per_day"
  expect refused_property(`"kind": "tap", "liters_per_day": 7.5`) == "liters_per_day"
  expect refused_property(`"kind": "tank", "diameter_m": 4, "height_m": 2`) == "elevation_m"
  expect refused_property(`"kind": "valve", "id": "a\n[END]"`) == "id"
}

test "a shape that can't be a pipe is refused" {
  expect read_one("Polygon", "[]", bore) fails json.Error { .. }
  expect read_one("LineString", "[[0, 0]]", bore) fails json.Error { .. }
  expect read_one("LineString", "[[0, 0], [1, 1]]", bore + `, "kind": "road"`) fails json.Error {
    ..,
  }

  expect read_one("LineString", "[[0, 0], [500, 0]]", bore, :degrees) fails json.Error {
    path: "features[0].geometry.coordinates[1]",
    ..,
  }
}

test "a tank's third coordinate serves as its elevation, unless it's 0" {
  tank = `"kind": "tank", "diameter_m": 4, "height_m": 2`
  expect read_one("Point", "[1, 2, 0.001]", tank).points[0].elevation_m == 0.001
  expect read_one("Point", "[1, 2, 0]", tank + `, "elevation_m": 0`).points[0].elevation_m == 0.0
  expect read_one("Point", "[1, 2, 0]", tank) fails json.Error {
    path: "features[0].properties.elevation_m",
    ..,
  }
}
