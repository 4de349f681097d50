import ./networks { network_of }

test "a node takes the nearest elevation along its pipes, if there is one" {
  var network = network_of([:pipe(0, 1, 10), :pipe(1, 2, 30), :valve(2, 3), :pipe(3, 4, 35)])
  network.nodes[0].elevation_m = 500.0
  network.nodes[4].elevation_m = 480.0
  estimate_missing(edit network)
  nodes = network.nodes[..6]
  expect nodes.map(node => node.elevation_m) == [500.0, 500.0, 480.0, 480.0, 480.0, none]
  expect nodes.map(node => node.is_elevation_estimated) == [false, true, true, true, false, false]
}
