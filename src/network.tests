import ./fixtures/networks { network_of }

test "a junction has the demand of its taps, and a tank isn't a junction" {
  built = network_of([:tank(0), :pipe(0, 1, 5), :valve(1, 2), :tap(2, 30), :tap(2, 12), :tap(7, 1)])
  expect built.junctions() == Map.of_pairs([(1, 0), (2, 42), (7, 1)])
}
