// Generates roughly drawn maps for which the right answer is known without any geometry.
//
// Three streets run east, and three north across them. Each has a stop every 5 m, and they cross at
// stops 2, 6 and 10. Everything is drawn up to 20 cm out of place, and the whole map is turned.
import vectors { Vec2, vec2 }

type Street = Int where 0 <= it <= 5
type Stop = Int where 0 <= it <= 12
type Centimeters = Int where -20 <= it <= 20
data Miss { along: Centimeters, across: Centimeters }

// What's at a stop. A spur is a short branch with a tap at its tip.
type AtStop = tap | spur | tank

// What's halfway to the next stop. At a gap, the street is drawn as two lines that nearly meet.
type AfterStop = gap | valve | closed_valve | pump | reversed_pump

pub data Streets {
  turn_degrees: u8,
  fittings: [Miss?; 9],
  at_stops: [(Street, Stop, AtStop, Miss, u16)?; 12],
  after_stops: [(Street, Stop, AfterStop, Miss, Miss)?; 10],
}

// A valve or a pump, which leads from one place to another.
pub data Link { id: Text, from: Text, to: Text, is_closed: Bool, is_pump: Bool }

// A map as GeoJSON, and what it shows. A place is named by its street and its stop.
pub data Truth {
  features: List<Text> = [],
  pipes: List<(Text, Text)> = [],
  links: List<Link> = [],
  lines: Map<Text, Text> = Map(),  // A place along each one.
  tanks: Map<Text, Text> = Map(),  // Each one's place.
  taps: Map<Text, Text> = Map(),
  liters_per_day: Int = 0,
}

pub fn Streets.draw(self) -> Truth {
  var truth = Truth {}
  for at, fitting in @fittings {
    miss = fitting else continue
    (east, north) = (at / 3, at % 3)
    truth.add_point("f{at}", @position(east, F64(2 + 4 * north), miss), `"kind": "fitting"`)
    truth.pipes.push((place(east, 2 + 4 * north), place(3 + north, 2 + 4 * east)))
  }

  for street in 0..6 {
    @draw_line(edit truth, street)
    for stop in 0..=12 {
      if stop % 4 != 2 { @draw_stop(edit truth, street, stop) }
    }
  }

  truth
}

// Clears these streets of everything but gaps, and of their fittings with the other streets.
pub fn Streets.with_disused(take self, is_disused: [Bool; 6]) -> Streets {
  for at, edit fitting in @fittings {
    if is_disused[at / 3] != is_disused[3 + at % 3] { fitting = none }
  }

  for edit entry in @at_stops {
    if entry is some(found) and is_disused[found.0] { entry = none }
  }

  for edit entry in @after_stops {
    if entry is some(found) and is_disused[found.0] and found.2 is not :gap { entry = none }
  }

  self
}

pub fn Truth.geojson(self) -> Text { "\{\"features\": [{@features.join(",")}]}" }

fn Streets.draw_line(self, edit truth: Truth, street: Int) {
  var start = @position(street, 0.0)
  for stop in 0..12 {
    (from, to) = (place(street, stop), place(street, stop + 1))
    found = @after_stops
      .filter_map(entry => entry)
      .first_where(entry => (entry.0, entry.1) == (street, stop))
    (_, _, kind, miss, other_miss) = found else {
      truth.pipes.push((from, to))
      continue
    }

    id = "{kind}-{from}"
    position = @position(street, F64(stop) + 0.5, miss)
    match kind {
      :gap => {
        truth.add_line(id, start, position)
        truth.lines[id] = from
        start = @position(street, F64(stop) + 0.5, other_miss)
        truth.pipes.push((from, to))
      }
      :valve | :closed_valve => {
        is_closed = kind is :closed_valve
        truth.add_point(id, position, "\"kind\": \"valve\", \"closed\": {is_closed}")
        truth.links.push(Link { id, from, to, is_closed, is_pump: false })
      }
      :pump | :reversed_pump => {
        is_reversed = kind is :reversed_pump
        duty = `"kind": "pump", "flow_lps": 2, "head_m": 30`
        truth.add_point(id, position, "{duty}, \"reversed\": {is_reversed}")
        (inlet, outlet) = if is_reversed { (to, from) } else { (from, to) }
        truth.links.push(Link { id, from: inlet, to: outlet, is_closed: false, is_pump: true })
      }
    }
  }

  truth.add_line("street-{street}", start, @position(street, 12.0))
  truth.lines["street-{street}"] = place(street, 12)
}

fn Streets.draw_stop(self, edit truth: Truth, street: Int, stop: Int) {
  found =
    @at_stops.filter_map(entry => entry).first_where(entry => (entry.0, entry.1) == (street, stop))
  (_, _, kind, miss, liters) = found else return
  id = "{kind}-{place(street, stop)}"
  var position = @position(street, F64(stop), miss)
  if kind is :tank {
    truth.add_point(
      id,
      position,
      `"kind": "tank", "elevation_m": 9, "diameter_m": 4, "height_m": 2`,
    )
    truth.tanks[id] = place(street, stop)
    return
  }

  if kind is :spur {
    tip = @position(street, F64(stop), aside_m: 2.5)
    truth.add_line(id, position, tip)
    truth.lines[id] = place(street, stop)
    position = tip
  }

  truth.add_point(id, position, "\"kind\": \"tap\", \"liters_per_day\": {liters}")
  truth.taps[id] = place(street, stop)
  truth.liters_per_day += liters
}

fn place(street: Int, stop: Int) -> Text { "{street}.{stop}" }

fn Streets.position(
  self,
  street: Int,
  stop: F64,
  miss: Miss = Miss { along: 0, across: 0 },
  aside_m: F64 = 0.0,
) -> Vec2<F64> {
  along = 5.0 * stop - 10.0 + F64(miss.along) / 100.0
  across = 20.0 * F64(street % 3) + F64(miss.across) / 100.0 + aside_m
  (x, y) = if street < 3 { (along, across) } else { (across, along) }
  turn = F64(@turn_degrees).to_radians()
  vec2(x * turn.cos() - y * turn.sin(), x * turn.sin() + y * turn.cos())
}

fn Truth.add_point(edit self, id: Str, at: Vec2<F64>, properties: Str) {
  @add(id, "Point", "[{at.x}, {at.y}]", properties)
}

fn Truth.add_line(edit self, id: Str, from: Vec2<F64>, to: Vec2<F64>) {
  coordinates = "[[{from.x}, {from.y}], [{to.x}, {to.y}]]"
  @add(id, "LineString", coordinates, `"diameter_mm": 50, "roughness": 140`)
}

fn Truth.add(edit self, id: Str, shape: Str, coordinates: Str, properties: Str) {
  geometry = "\{\"type\": \"{shape}\", \"coordinates\": {coordinates}}"
  @features.push("\{\"id\": \"{id}\", \"geometry\": {geometry}, \"properties\": \{{properties}}}")
}
