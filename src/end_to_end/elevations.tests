// The elevations that the command gives junctions.
import server/scenarios { CommandResult, read_file }
import ../convert { convert }
import ../fixtures/features { closed_valve, collection, pipe, tank, tap }
import ../fixtures/tool { hazen_williams, run_in_meters, saved_rows, with_tool }
import ../geojson
import ../resistance { read_formula }
import ../simplify { Goal }
import ../survey { Drawing, Survey }

type Height = Int where -400 <= it <= 4000

// Where no height was measured, the mapping tool writes 0.
fn position_at(x: Int, height: Height?, zero: Str) -> Text {
  "{x},0,{height.map(meters => "{meters}.25") else zero}"
}

test "a third coordinate of 0 is unknown, but an elevation_m of 0 is sea level" with scenarios {
  with_tool(() => {
    map = [
      pipe("main", "0,0,0 100,0,0"),
      tank("K", "0,0,0", elevation_m: 1230),
      tap("t", "100,0,0", elevation_m: none),
      pipe("shore", "0,500,0 100,500,0"),
      tank("L", "0,500,0", elevation_m: 10),
      tap("u", "100,500,0", elevation_m: 0),
    ]
    stdout = """
      Mapped:  2 junctions, 2 pipes, 2,000 liters a day
      Reduced: 2 junctions, 2 pipes, 2,000 liters a day
      Taps without a source: 0 of 2
      Places to check in repairs.csv: 0
      Warning: the elevation of 1 junction is unknown, and written as 0

      """
    expect run_in_meters(map) == CommandResult { stdout }
    expect read_file("out/model.inp") is some(model)
      and model.contains("J1 0 1.000 ;elevation unknown\nJ2 0.000 1.000\n")
  })
}

test "every elevation in the network comes from heights that were measured" (
  vertices: [Height?; 3],
  points: [Height?; 2],
  property: Height?,
) {
  zero = each("0", "0.0", "-0.0")
  (start, middle) = (position_at(0, vertices[0], zero), position_at(50, vertices[1], zero))
  features = [
    pipe("a", "{start} {middle}"),
    pipe("b", "{middle} {position_at(100, vertices[2], zero)}"),
    closed_valve("v", position_at(20, points[0], zero)),
    tap("t", position_at(70, points[1], zero), elevation_m: property),
  ]
  var drawing = Drawing {}
  geojson.read_into(edit drawing, collection(features), :meters)
  full = convert(Survey.of(drawing, :meters), read_formula(hazen_williams), 1.0, Goal {
    trim_m: 0.0,
  }).full.network

  var measured = vertices.filter_map(height => height) + points.filter_map(height => height)
  if property is some(meters) {
    measured.push(meters)
    expect full.nodes[full.taps[0].node].elevation_m == F64(meters)
  }

  for node in full.nodes {
    expect (node.elevation_m is none) == measured.is_empty()
    meters = node.elevation_m else continue
    expect measured.any(low => F64(low) - 0.5 < meters)
    expect measured.any(high => meters < F64(high) + 0.5)
  }
}

test "a tap takes the nearest height along its pipe, even part way along a line" with scenarios {
  with_tool(() => {
    stdout = """
      Mapped:  1 junction, 1 pipe, 1,000 liters a day
      Reduced: 1 junction, 1 pipe, 1,000 liters a day
      Taps without a source: 0 of 1
      Places to check in repairs.csv: 0
      Lowest pressure at peak: 3.99 m, at tap stand
      Largest shift in pressure: 0.00 m, at tap stand

      """
    for vertices in [
      "0,0,600 499,0,619 500,0,0",
      "0,0,600 500,0,0 500,0,619",
      "0,0,0 1,0,600 499,0,619 500,0,0",
    ] {
      map = [
        tank("K", "0,0", 620),
        pipe("main", vertices),
        tap("stand", "500,0", elevation_m: none),
      ]
      expect run_in_meters(map, "--peak 4") == CommandResult { stdout }
    }
  })
}

test "a repeated vertex has its highest height, and the slope beside it its first" with scenarios {
  with_tool(() => {
    map = [
      tank("K", "0,0", 620),
      pipe("main", "0,0,600 50,0,600 50,0,610 100,0,622"),
      tap("step", "50,0", liters: 10_000, elevation_m: none),
      tap("slope", "75,0", liters: 10_000, elevation_m: none),
    ]
    stdout = """
      Mapped:  3 junctions, 3 pipes, 20,000 liters a day
      Reduced: 3 junctions, 3 pipes, 20,000 liters a day
      Taps without a source: 0 of 2
      Places to check in repairs.csv: 0
      Lowest pressure at peak: 11.66 m, at tap slope
      Largest shift in pressure: 0.00 m, at tap step

      """
    expect run_in_meters(map, "--peak 4") == CommandResult { stdout }
    expect saved_rows("tap-map.csv")
      == ["step,10000,J1,12.70,12.70,0.00", "slope,10000,J2,11.66,11.66,0.00"]
  })
}

test "taps that share a junction have the pressure of the highest" with scenarios {
  with_tool(() => {
    (high, low) =
      (tap("high", "100.5,0.5", elevation_m: 622), tap("low", "100.5,-0.5", elevation_m: 616))
    for (taps, first) in [([high, low], "high"), ([low, high], "low")] {
      stdout = """
        Mapped:  1 junction, 1 pipe, 2,000 liters a day
        Reduced: 1 junction, 1 pipe, 2,000 liters a day
        Taps without a source: 0 of 2
        Places to check in repairs.csv: 0
        Lowest pressure at peak: 0.99 m, at tap {first}
        Largest shift in pressure: 0.00 m, at tap {first}

        """
      map = [tank("K", "0,0", 620), pipe("main", "0,0 100,0"), taps[0], taps[1]]
      expect run_in_meters(map, "--peak 4") == CommandResult { stdout }
    }
  })
}
