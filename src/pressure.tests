import ./fixtures/networks { Part, hazen_williams, network_of }

fn shown(whole: Network) -> List<Text> {
  at_taps(whole, hazen_williams, Peak { factor: 4.0, coefficient: 10.667 })
    .map(pressure => pressure.map(meters => meters.to_fixed(2)) else "dry")
}

test "pressure is the head less the elevation, and may be negative" {
  var line = network_of([:tank(0), :pipe(0, 1, 100), :tap(1, 43_200)])
  expect shown(line) == ["19.53"]
  line.nodes[1].elevation_m = 30.0
  expect shown(line) == ["-10.47"]
}

test "a tap with no supply has no pressure, and draws nothing" {
  line: List<Part> = [:tank(0), :pipe(0, 1, 100), :tap(1, 43_200), :tap(2, 60_000)]
  barrier: Part = each(Part.closed_valve(1, 2), Part.pump(2, 1))
  expect shown(network_of(line + [barrier])) == ["19.53", "dry"]
}
