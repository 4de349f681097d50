import ./fixtures/networks { network_of }

test "water passes pipes and open valves either way, and pumps forward" {
  supply = of_nodes(network_of([:tank(0), :pipe(1, 0, 5), :valve(2, 1), :pump(2, 3)]))
  expect supply[..4].all(node => node is :supplied)
}

test "a dry node has its reason" {
  supply = of_nodes(network_of([:tank(0), :closed_valve(0, 1), :pump(2, 0), :pipe(3, 4, 5)]))
  expect supply[1..6] == [:blocked, :blocked, :tankless, :tankless, :no_pipe]
}

test "a pump isn't a source" { expect of_nodes(network_of([:pump(0, 1)]))[1] == :tankless }
