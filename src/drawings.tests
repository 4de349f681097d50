// Builds maps for tests.
import vectors { Vec2, vec2 }
import ./equipment { Device, Pump, Tank, Tap, Valve }
import ./polyline { Vertex }
import ./survey { Drawing, DrawnLine, Item, Point, Survey }

// Reads a sketch such as "pipe a 0,0 50,0; tap t 50,0; valve v 10,0 a". The word after a valve's or
// a pump's position names its pipe. Every tap draws 100 liters.
pub fn drawing_of(sketch: Str) -> Drawing {
  var drawing = Drawing {}
  for feature in sketch.split(';') {
    words = feature.words().list()
    if words[0] == "pipe" {
      vertices = words[2..].map(word => Vertex { position: position_of(word) })
      drawing.lines.push(DrawnLine { id: words[1], vertices, diameter_mm: 50.0, roughness: 140.0 })
    } else {
      item = item_of(words[0], words[1], words.get(3))
      drawing.points.push(Point { item, position: position_of(words[2]) })
    }
  }

  drawing
}

pub fn survey_of(sketch: Str) -> Survey { Survey.of(drawing_of(sketch), :meters) }

fn item_of(kind: Str, id: Str, line_id: Str?) -> Item {
  match kind {
    "tank" => :tank(Tank { id, elevation_m: 20.0, diameter_m: 4.0, height_m: 2.0, level_m: 2.0 })
    "tap" => :tap(Tap { id, liters_per_day: 100 })
    "valve" => :device(Device { id, mechanism: :valve(Valve {}) }, line_id)
    "pump" | "reversed_pump" => {
      pump = Pump { flow_lps: 2.0, head_m: 30.0, is_reversed: kind == "reversed_pump" }
      :device(Device { id, mechanism: :pump(pump) }, line_id)
    }
    "fitting" => :fitting(id)
    else => panic("a sketch has an unknown kind")
  }
}

fn position_of(word: Str) -> Vec2<F64> {
  [x, y] = word.split(',').filter_map(part => part.to_float()) else panic("a position is x,y")
  vec2(x, y)
}
